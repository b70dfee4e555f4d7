Your build has 4 new failures, from 2 likely causes.

NEW FAILURES (4)

  1. OSError: no carrier answered
     At src/cart.py:40, in a file you changed (1 of 2)
     2 failed:
       - cart > ships
       - cart > ships abroad

  2. KeyError: 'price'
     At src/cart.py:12, a line you changed
     1 failed:
       - cart > totals
     Also: KeyError: 'tax'
     1 failed:
       - cart > adds tax

DISAPPEARED (1)
  - cart > sends a fax  (you deleted its file)

ALL TESTS (5: 5 on main, 4 in yours)
  New failures            4
  Disappeared             1
