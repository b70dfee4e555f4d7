<?xml version="1.0" encoding="UTF-8"?>
<testsuites>
  <testsuite name="cart">
    <testcase name="adds an item"/>
    <testcase name="converts[eur-net]">
      <failure type="KeyError" message="no rate for EUR at 2027-01-06T09:14:02Z"/>
    </testcase>
    <testcase name="converts[usd-net]">
      <failure type="KeyError" message="no rate for USD at 2027-01-06T09:14:03Z"/>
    </testcase>
    <testcase name="rounds tax"/>
  </testsuite>
  <testsuite name="discounts">
    <testcase name="applies a coupon"/>
  </testsuite>
  <testsuite name="orders">
    <testcase name="beforeAll">
      <error type="ConnectException" message="db:49152 refused the connection"/>
    </testcase>
    <testcase name="saves an order"><skipped/></testcase>
    <testsuite name="refunds">
      <testcase name="refunds in full"><skipped/></testcase>
    </testsuite>
  </testsuite>
  <testsuite name="users">
    <testcase name="signs in with a password">
      <error type="ConnectException" message="db:49207 refused the connection"/>
    </testcase>
    <testcase name="sends a welcome mail"><flakyFailure message="timed out after 5012ms"/></testcase>
  </testsuite>
</testsuites>
