accident: I spilled the milk by accident.
address: Write the address on the envelope.
answer: Do you know the answer?
appear: The stars appear at night.
arrive: When does the train arrive?
believe: I believe your story.
bicycle: She rode her bicycle to school.
breath: Take a deep breath.
build: Let's build a sandcastle.
busy: The street was very busy.
business: My aunt runs her own business.
calendar: Mark the day on the calendar.
caught: He caught the ball.
century: A century is a hundred years.
certain: Are you certain that it's locked?
circle: We sat in a circle.
complete: The puzzle is complete.
continue: Please continue reading.
decide: I can't decide what to wear.
describe: Can you describe the dog?
different: My socks are different colors.
difficult: That was a difficult climb.
disappear: The rabbit seemed to disappear.
early: We woke up early.
earth: Worms live in the earth.
eight: A spider has eight legs.
enough: Have you had enough to eat?
exercise: Swimming is good exercise.
experiment: Our experiment fizzed.
famous: She is a famous singer.
February: My birthday is in February.
forward: Take one step forward.
fruit: A pear is a fruit.
grammar: We had a grammar lesson.
group: Stay with your group.
guard: A guard stood at the gate.
guide: Our guide showed us the cave.
heard: I heard an owl.
heart: My heart was beating fast.
height: What is the height of that tree?
history: I like learning about history.
imagine: Imagine that you could fly.
important: Sleep is important.
island: We rowed to the island.
knowledge: Books are full of knowledge.
learn: I want to learn the drums.
length: Measure the length of the rope.
library: This book is from the library.
medicine: The medicine tasted of cherries.
minute: Wait a minute!
natural: Wool is a natural material.
naughty: The naughty puppy hid my shoe.
occasion: A wedding is a special occasion.
often: We often walk to the park.
opposite: Hot is the opposite of cold.
ordinary: It began as an ordinary day.
peculiar: What a peculiar smell!
perhaps: Perhaps it will snow.
possible: Come as soon as possible.
potatoes: We dug up the potatoes.
promise: I promise to be careful.
quarter: I ate a quarter of the pizza.
question: May I ask a question?
reign: The queen had a long reign.
remember: Remember your coat.
sentence: End the sentence here.
separate: Keep the two piles separate.
special: Today is a special day.
straight: Draw a straight line.
strange: I had a strange dream.
strength: Pull with all your strength.
suppose: I suppose that you're right.
surprise: The party was a surprise.
though: We went out, though it was raining.
thought: I thought about it all day.
through: The train went through a tunnel.
various: Shells come in various shapes.
weight: Guess the weight of the cake.
woman: The woman waved to us.
women: Two women were rowing.
