<?xml version="1.0" encoding="UTF-8"?>
<testsuite name="cart">
  <testcase name="totals" file="tests/test_cart.py"/>
  <testcase name="adds tax" file="tests/test_cart.py"/>
  <testcase name="ships" file="tests/test_cart.py"/>
  <testcase name="ships abroad" file="tests/test_cart.py"/>
  <testcase name="sends a fax" file="tests/test_fax.py"/>
</testsuite>
