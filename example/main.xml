<?xml version="1.0" encoding="UTF-8"?>
<testsuites>
  <testsuite name="cart">
    <testcase name="adds an item"/>
    <testcase name="applies a coupon"/>
    <testcase name="converts[eur]"/>
    <testcase name="converts[usd]"/>
    <testcase name="rounds tax"><failure message="expected 108 but was 107"/></testcase>
    <testcase name="merges two carts"><failure message="expected 2 but was 1"/></testcase>
  </testsuite>
  <testsuite name="orders">
    <testcase name="saves an order"/>
    <testsuite name="refunds">
      <testcase name="refunds in full"/>
    </testsuite>
  </testsuite>
  <testsuite name="users">
    <testcase name="signs in"/>
    <testcase name="sends a welcome mail"/>
  </testsuite>
</testsuites>
