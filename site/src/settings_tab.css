.settings { align-items: start }
