Picked up JAVA_TOOL_OPTIONS: -Xmx1g
2027-01-08 09:30:00,250 [main] INFO  shop.Server - listening port=8080
2027-01-08 09:30:02,017 [pool 1] WARN  shop.Stock:88 - running low item="brass hinge" left=3
2027-01-08 09:30:02,940 [pool 2] ERROR shop.Checkout:41 - payment failed order=1093
java.net.SocketTimeoutException: Read timed out
    at shop.Checkout.pay(Checkout.java:41)
2027-01-08 09:30:03,101 [pool 2] INFO  shop.Checkout - paid order=1093 attempt=2
