small { white-space: normal; overflow-wrap: anywhere }
