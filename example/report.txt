Your build has 4 new failures, from 2 likely causes.

NEW FAILURES (4)

  1. ConnectException: db:<n> refused the connection
     For example: db:49152 refused the connection
     2 failed, blocking 2 more:
       - orders > beforeAll  (not on main)
       - users > signs in with a password  (was signs in)

  2. KeyError: no rate for <parameter> at <n>
     For example: no rate for EUR at 2027-01-06T09:14:02Z
     2 failed:
       - cart > converts[eur-net]  (was converts[eur])
       - cart > converts[usd-net]  (was converts[usd])

BLOCKED BY A FAILURE (2)
  By orders > beforeAll  (ConnectException: db:49152 refused the connection)
    - orders > saves an order
    - orders > refunds > refunds in full

DISAPPEARED (1)
  - cart > merges two carts  (failed on main)

FLAKY (1)
  - users > sends a welcome mail  (passed on main, flaky in yours)

FIXED (1)
  - cart > rounds tax

OTHERS THAT WERE MOVED, RENAMED OR GIVEN NEW PARAMETERS (1)
  - discounts > applies a coupon  (was cart > applies a coupon)

ALL TESTS (11: 10 on main, 10 in yours)
  New failures             4
  Blocked by a failure     2
  Disappeared              1
  Flaky                    1
  Fixed                    1
  Still passing            2
