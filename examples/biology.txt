Topic: Cells

1. Which organelle releases the energy that's stored in
glucose?
   a. nucleus
  *b. mitochondrion
   c. vacuole
   d. none of the above

2. Which of these does a plant cell have that an animal cell lacks?
   a. a cell wall
   b. a cell membrane
   c. chloroplasts
  *d. both a and c

3) Which organism has no nucleus?
   a. yeast
   b. an amoeba
  *c. a bacterium, such as the gut dweller that is known as
E. coli

Use the following experiment to answer questions 4 through 6. A student
cut three potato cubes of equal mass, and left each in a different beaker
for an hour.

    Liquid           Change in mass
    pure water       +12%
    2% salt water      0%
    10% salt water   -15%

4. What is the independent variable?
  *a. the amount of salt
   b. the change in mass
   c. the time in the beaker
   d. the kind of potato

5. Why did the cube in pure water gain mass?
   a. Salt moved into its cells.
  *b. Water moved into its cells.
   c. Its cells divided.
Explanation: Most students pick the first.

6. What should be the same for all three cubes?
   a. their size   b. their temperature   c. their time in the beaker
  *d. all of the above

Topic: Nutrition

7. Which vitamins dissolve in fat?
   a. B and C
  *b. A and D
   c. C only
   d. A and C

8. Starch is made of sugar molecules.
  *a. True
   b. False
