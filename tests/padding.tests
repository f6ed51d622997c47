import loglayout
import ./helpers { layout, parsed, read_log }

test "padding is left out of a value, on either side" {
  expect parsed(layout("%-5level %msg"), "INFO  up") == "level=INFO|up"
  expect parsed(layout("%5level %msg"), " INFO up") == "level=INFO|up"
  expect parsed(layout("%5pid|%-6took|%msg"), "   42|0.5   |up") == "pid=42|took=0.5|up"
  expect parsed(layout("[%-8user] [%8name]"), "[a b     ] [     app]") == "user=a b|name=app|"
  expect parsed(layout("[%4user]"), "[    ]") == "user=|"
}

test "a value may fill its width, or be wider" {
  expect parsed(layout("%-5level %2pid %-3user|"), "ERROR 12345 ann lee|")
    == "level=ERROR|pid=12345|user=ann lee|"
  expect parsed(layout("%05pid %3name %msg"), "00042 server up") == "pid=42|name=server|up"
}

test "the width tells a space inside text from the space after it" {
  expect parsed(layout("%-10thread %msg"), "pool 1     is up") == "thread=pool 1|is up"
  expect parsed(layout("%10thread %msg"), "    pool 1 is up") == "thread=pool 1|is up"
}

test "a message keeps spaces that aren't padding" {
  expect parsed(layout("%-5level %msg"), "INFO    indented") == "level=INFO|  indented"
}

test "a line that the layout couldn't have padded doesn't parse" {
  expect parsed(layout("%-5level|"), each("INFO|", "INFO  |", " INFO|", "INFOx|")) is none
  expect parsed(layout("%5pid|"), each("42|", "42   |", "    42|", "     |")) is none
  expect parsed(layout("%-4name|"), each("a b |", "a   b|", "    |")) is none
  expect parsed(layout("%4name|"), " abcd|") is none
}

test "a choice or a time may begin with a space that looks like padding" {
  risks = [("risk", loglayout.FieldType.one_of(["HIGH RISK", "SAFE"]))]
  expect loglayout.compile("%5.5risk", risks).parse_line(" RISK")?.text("risk") == "HIGH RISK"
  expect parsed(layout(`%3time{ppd MMM}`), " 8 Jan") == "time=????-01-08|"
}

test "widths count characters" {
  expect parsed(layout("%-4user|%.2name%pid"), "éü  |日本7") == "user=éü|name=日本|pid=7|"
}

test "a character above U+FFFF counts as two in padding" {
  expect read_log(layout("%level [%-6thread] %msg"), "INFO [main  ] up\nERROR [a😀   ] down")
    == ["1 level=INFO|thread=main|up", "2 level=ERROR|thread=a😀|down"]
  expect parsed(layout("%level %-6user %msg"), "ERROR a😀    is down")
    == "level=ERROR|user=a😀|is down"
}

test "a value that an emoji takes past its minimum width keeps its spaces" {
  expect parsed(layout("%2user|"), " 😀|") == "user= 😀|"
  expect parsed(layout("%2msg"), " 😀") == " 😀"
}

test "a character above U+FFFF counts as two in cutting" {
  text = "%level [%6.6thread] %msg"
  expect parsed(layout(text), "ERROR [abcd😀] down") == "level=ERROR|thread=abcd😀|down"
  expect parsed(layout(text), "ERROR [abcde😀] down") is none
}

test "a choice that's cut inside an emoji has a ? for the half that's left" {
  (text, line) =
    each(("%.2mood", "😎"), ("%.3mood", "?😎"), ("%.-2mood", "a?"), ("%.-3mood", "a😀"))
  moods = [("mood", loglayout.FieldType.one_of(["a😀😎"]))]
  expect loglayout.compile(text, moods).parse_line(line)?.text("mood") == "a😀😎"
}

test "a maximum width ends a field" {
  expect parsed(layout("%2.2pid%2.2line"), "1234") == "pid=12|line=34|"
  expect parsed(layout("%-4.4user%pid"), "ab123") == "user=ab12|pid=3|"
  expect parsed(layout("%.3user|"), "abcd|") is none
  expect parsed(layout("%thread:%.3user|"), "a:b:cde|") == "thread=a:b|user=cde|"
}

test "a choice that the layout cuts comes back whole" {
  expect parsed(layout("%.5level %msg"), "RNING x") == "level=WARNING|x"

  levels = [("level", loglayout.FieldType.one_of(["INFO", "WARN"]))]
  expect loglayout.compile("%.-1level%msg", levels).parse_line("Wait")?.text("level") == "WARN"
}

test "a choice is cut by characters, from either side" {
  seasons = [("season", loglayout.FieldType.one_of(["été", "hiver"]))]
  expect loglayout.compile("%.-2season", seasons).parse_line("ét")?.text("season") == "été"
  expect loglayout.compile("%.2season", seasons).parse_line("té")?.text("season") == "été"
}

test "a width is refused if it's impossible, or makes two choices look alike" {
  expect layout(each("%5.4user", "%5.user", "%99999999999999999999user")) fails :bad_width(0)
  expect layout("%.-1level") fails :choices_cut_alike("WARN", "WARNING")
}

test "a width doesn't separate two free-text fields" {
  expect layout(each("%-9user%msg", "%-9.9user%msg")) fails :adjacent_free_text("user", "msg")
}

test "a wide width is counted exactly on a long line" {
  user = each("aa", "é日", "😀").repeat(100)
  expect parsed(layout("%pid:%-201.201user!"), "7:{user} !") == "pid=7|user={user}|"
  expect parsed(layout("%pid:%.{each(200, 1 << 56)}user!"), "7:{user}!") == "pid=7|user={user}|"
  expect parsed(layout(each("%pid:%.199user!", "%pid:%201user!")), "7:{user}!") is none
  expect parsed(layout("%user:%.{1 << 56}pid!"), "{user}:7!") == "user={user}|pid=7|"
}

test "a wide maximum doesn't multiply the work on a line that fails" {
  expect parsed(layout("%user:%.10000thread!"), each(":", "é:", "😀:").repeat(200_000)) is none
}

test "a field that has been tried from many starts still ends at the first place that works" {
  user = "é:".repeat(400) + "a"
  thread = "b:".repeat(49) + "cd"
  expect parsed(layout("%user:%.100thread!%msg"), "{user}:{thread}!up!")
    == "user={user}|thread={thread}|up!"
}

test "wide padding is left out of a value, wherever it begins" {
  before = "é".repeat(each(0..40))
  (name, value) = each(("thread", "a b"), ("name", "ab"), ("pid", "42"), ("level", "INFO"))
  (width, cell) = each(("200", value.pad_start(200)), ("-200", value.pad_end(200)))
  expect parsed(layout("%user:  %{width}{name}  !"), "{before}:  {cell}  !")
    == "user={before}|{name}={value}|"
}
