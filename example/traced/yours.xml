<?xml version="1.0" encoding="UTF-8"?>
<testsuite name="cart">
  <testcase name="totals" file="tests/test_cart.py">
    <failure type="KeyError" message="'price'">Traceback (most recent call last):
  File "/shop/tests/test_cart.py", line 4, in test_totals
  File "/shop/src/cart.py", line 12, in field
KeyError: 'price'</failure>
  </testcase>
  <testcase name="adds tax" file="tests/test_cart.py">
    <failure type="KeyError" message="'tax'">Traceback (most recent call last):
  File "/shop/tests/test_cart.py", line 9, in test_adds_tax
  File "/shop/src/cart.py", line 12, in field
KeyError: 'tax'</failure>
  </testcase>
  <testcase name="ships" file="tests/test_cart.py">
    <failure type="OSError" message="no carrier answered">Traceback (most recent call last):
  File "/shop/tests/test_cart.py", line 14, in test_ships
  File "/shop/src/cart.py", line 40, in ship
  File "/shop/src/post.py", line 8, in call
OSError: no carrier answered</failure>
  </testcase>
  <testcase name="ships abroad" file="tests/test_cart.py">
    <failure type="OSError" message="no carrier answered">Traceback (most recent call last):
  File "/shop/tests/test_cart.py", line 19, in test_ships_abroad
  File "/shop/src/post.py", line 8, in call
OSError: no carrier answered</failure>
  </testcase>
</testsuite>
