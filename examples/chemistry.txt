Q1: Which of these are elements?
(A) iron
(B) water
(C) oxygen
(D) Both (A) and (C) *
(E) Neither (A) nor (C)
Q2: A student separates sand from salt. Put the steps in order.
  1. Boil off the water.
  2. Stir the mixture into water.
  3. Filter it.
(A) 1, 2, 3
(B) 2, 3, 1*
(C) 3, 2, 1
(D) 2, 1, 3

Passage: A candle burns under a glass jar. After 20 seconds the
flame goes out, and the inside of the jar is misty.

Q3: Why does the flame go out?
(A) The wax runs out.
(B) Too little oxygen is left.*
(C) The jar cools the wick.
Q4: What is the mist?
(A) melted wax
(B) carbon dioxide
(C) water*
(D) None of these
End of passage

Q5: At what temperature does pure water boil at sea level?
(A) 0 °C (B) 37 °C (C) 100 °C (D) 212 °C
Answer: C
