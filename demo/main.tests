import system { FakeLog, FakeStdin, FakeStdout }

const sample: [u8] = embed "shop.log"

fn output_for(log: [u8]) -> Text {
  var stdout = FakeStdout.new()
  code = with Console = edit stdout, Stdin = FakeStdin.new(log), Log = FakeLog.new() { main() }
  expect code == 0
  stdout.out.utf8_lossy()
}

test "the demo reports on its sample" {
  expect output_for(sample).lines() == [
    "line 1 is unmatched: Picked up JAVA_TOOL_OPTIONS: -Xmx1g",
    "line 4, order 1093: payment failed",
    "java.net.SocketTimeoutException: Read timed out",
    "    at shop.Checkout.pay(Checkout.java:41)",
    "INFO: 2",
    "WARN: 1",
    "ERROR: 1",
  ]
}

test "the demo reads a log with a byte order mark and CR LF" {
  expect output_for("\u{feff}09:30:00 [main] ERROR shop - down order=1\r\n")
    == "line 1, order 1: down\nERROR: 1\n"
}
