# Reviews

## 2027-01-08, at aa8e139
One bug was found. Everything below was seen through a caller that imports the package, with pairs split.

Tried:
- Layouts as Logback, Log4j and Spring Boot users write them, with color, traces, CR LF, byte order marks, odd time formats, and messages that look like fields or entries.
- About 580,000 generated lines with set and unset keys, against a separate list of every way to read each one. The only misses were where the digits of two values touch (see 4 below).
- 42,000 generated logs with no typed key, against the build from before keys could be unset. Every answer was the same. Their speeds weren't compared.
- 20 logs made to be slow, at 100 KB and 400 KB. Time grew about in step with size, apart from 10 below.

### Bug
**1. A type for a key named `n` turns the layout's closing `%n` into a field.** Take `%p [%X{n}] %m%n`, with `n` an int, as in README.md's table of unset keys.

| Log | Right answer | What it gave, with no warning |
|-|-|-|
| `INFO [] retry 3` | No `n`, and the message `retry 3` | `n` is 3, and the message is `retry ` |
| `INFO [7] failed order=1093` | `n` is 7, and `order` is `1093` | A second `n` of 1093, and an empty `order` |
| `ERROR [7] failed`, `java.io.IOException: status 503`, and a frame | `n` is 7, and the trace is unchanged | A second `n` of 503, which is cut out of the trace |

Likewise, `%p [%X{n}]%n` leaves `INFO [7]` unmatched, `%p [%X{n}] %m%n%ex` is refused for lack of a type for `ex`, and with `n` a word the first layout is refused for adjacent free text.

README.md says that `%n` and `%n%ex` are the end of the layout, with no exception. The same layout without `%n` reads the first two lines rightly. A test in layout/syntax.tests expects a typed `%n` to be a field, but neither README.md nor NOTES.md gives that rule, and nearly every pasted layout ends with `%n`.

### For the owner to decide
These follow a written rule, or fall in a gap that the documents name or leave open. Each could hurt a user, and the likeliest come first. `id` is an int.

1. **An unset word key takes the next field.** Under `%p|%X{user}|%c|%m`, with `user` a word, `INFO||shop.Api|GET /a|200` gives the user `|shop.Api`, the logger `GET /a` and the message `200`. As text, the key is read rightly. And `%p %X{user:-not set} %m` reads `INFO not set a` with the user `not`. Both come of trying a value first.
2. **An object's text is taken for pairs.** `saved Order{id=7, state=NEW, total=5}` gives the message `saved Order{id=7,`, with the values `NEW,` and `5}`. `token YWJjZGU=` loses its token to a pair's key.
3. **An exception whose text has several lines gives the trailing fields.** Under `%p %m [%t]`, take `ERROR failed [main]`, `java.sql.SQLException: bad value [42]`, `  Detail: x` and a frame. The thread is `42`. A frame's `[app.jar:1]` also becomes the thread if the entry's own was cut off.
4. **An unset key can still bury an entry,** which the ticket says must never happen. Under `%p %pid%X{tier}%L %m`, with `tier` a choice, `INFO 12 b` joins the message before it, though it can only be pid 1 and line 2. NOTES.md has this as an open question.
5. **A key that's unset inside `%notEmpty{…}` takes text that Log4j wrote for something else.** `%p %m%notEmpty{ [%X{id}]}` reads `INFO found []` as the message `found`. This is an open question too.
6. **A key that touches the message moves its end.** `%p %m%X{id} [%t]` reads `INFO got [1, 2] items [main]` with the thread `1, 2] items [main`, which is an open question. And under `%p %m%X{id}`, a message of the two lines `row 5` and `done`, logged with no `id`, gives `id` 5.
7. **A value that only just fails buries its entry, and nothing says so.** That happens to an int key of `18446744073709551615` or `null`, a float key of `NaN`, and an empty `%L`.
8. **A key's type also applies to the standard field of that name.** With `method` one of `GET` and `POST`, `%p %M [%X{method}] %m` doesn't match `INFO handle [GET] a`.
9. **Some times compile, and then lose their zone or never match.** `%d{ISO8601, UTC, en-US}` gives no offset, though `%d{ISO8601, UTC}` does. `%.12d{yyyy-MM-dd HH:mm:ss.SSS}` doesn't match `09:30:00.250`.
10. **A plain `:custom` function can take time that grows with the square of a line.** With one that counts hex digits, `>%m%X{h}!` took 0.7 s on 100 KB of them, and 11.5 s on 400 KB.

## 2027-01-08, a second review, at 6b456c9
Two more bugs were found. The code hasn't changed since the review above, so its bug and its ten cases stand. Everything below was seen through a caller that imports the package. The examples have pairs split.

Tried:
- 200,000 times that Java 17's two formatters wrote, in generated formats, zones and English locales. Each was read as written, apart from names in some locales (see 1 below) and Java's root locale, which shortens `MMMM` and `EEEE`. No Logback or Log4j was run.
- About 142,000 generated entries, with fields on both sides of the message, padding, optional parts and traces, against what was logged. The misses were the two bugs, and lines with more than one reading.
- About 150 layouts and logs by hand: odd options and escapes, numbers and dates at their limits, cut lines, joined files, and logs or traces inside a message.
- 26 logs made to be slow, each at two sizes, with up to 20 optional parts or 5,000 choices. Time grew about in step with size. The demo read CR LF, bad UTF-8 and a line of 200 MB.

### Bugs
**1. A plain `%d` loses its date to the text before it.** This happens where a space comes before `%d`, and before that a message, a text field after the message, or an optional text field. Below, TIME is `2027-01-08 09:30:00,250`, which is the loggers' default form for a plain `%d`.

| Layout | Log | Right answer | What it gave, with no warning |
|-|-|-|-|
| `%p %m %d%n` | `INFO up port=80 TIME` | The whole time, the message `up` and the pair `port=80` | A time with no date, the message `up port=80 2027-01-08` and no pair |
| `%p %m %t %d%n` | `INFO up main TIME` | The whole time, the thread `main` and the message `up` | A time with no date, the thread `2027-01-08` and the message `up main` |
| `%notEmpty{%X{user} }%d %p %m%n` | `TIME INFO up` | The whole time, and no `user` | A time with no date, and the user `2027-01-08` |

Under the first two layouts, that's every entry of the log. README.md says that a pasted layout needs no types, and that a time takes the longest value that works. The rules that a date may be left out, that a message ends at the last place that works and that an optional part is taken if it can be do permit these answers, but no logger meant them. With `%d{DEFAULT}`, which writes the same text, all three are read rightly.

**2. A time's `pp` padding is taken for the space before it, which empties the field before that.** Under `%p %m %t %d{ppd MMM}`, `INFO up main  8 Jan` (two spaces) should have the thread `main` and the message `up`. Java always pads `ppd` to two characters, so the line has one reading, and rule 5 of NOTES.md applies. It gave an empty thread and the message `up main`, though `INFO up main 18 Jan` is read rightly. `ppH:mm` does the same before 10:00. Under `%p %m %d{ppd MMM}`, the message gains a space at its end.

### For the owner to decide
These follow a written rule, or fall in a gap that the documents name or leave open. Each could hurt a user, and the likeliest come first.

1. **Some kinds of English begin no entry.** For `dd MMM yyyy`, Java 17 in Australia writes `01 June 2027`, so a log that read well in May is buried or unmatched through June and July. Canada's `Jun.`, and the `a.m.` of Canada and Ireland, don't parse either. Only `Sept` is allowed for.
2. **Pairs are cut from the middle of a message.** The lines `INFO ran UPDATE t SET paid=1` and `WHERE id > 5` give the message `ran UPDATE t SET` and then `WHERE id > 5`. And a quoted Windows path is unescaped, so `path="C:\temp\new.txt"` gains a tab and a line break.
3. **An exception with no frames gives the fields and pairs.** `ERROR failed order=7` and `java.lang.IllegalStateException: bad id=5` have only the pair `id=5`. Under `%p %m %t`, a second line of `java.lang.NullPointerException: null` gives the thread `null`. Java leaves out the frames of some exceptions that are thrown often.
4. **A trace that's logged inside the message hides the fields after it.** Under `%p %m [%t]`, take `ERROR failed [db]`, an exception, a frame and ` [main]`. The thread is `db`.
5. **A line of a message that begins with a clock time begins an entry.** Under `%d %m%n`, a line of `10:00:00 backup` does, though the logger's `%d` always has a date.
6. **An optional text field takes text from the fields after it.** `%p %notEmpty{%marker }%c - %m` reads `INFO a.B - paid - order 7` with the marker `a.B` and the logger `- paid`.
7. **A value after the message loses its start if that holds the fixed text before it.** `%p %m %X{s}`, with the choices `FOUND` and `NOT FOUND`, reads `INFO get NOT FOUND` as `FOUND`. With `s` an int, `%p %m-%X{s}` reads `INFO get--12` as 12.
8. **More times compile, and then never match or lose a part.** `ss.S` doesn't match the `00.250` that `SimpleDateFormat` writes for it, and `%d{yyyy-MM-dd HH:mm:ss, +08:00}` doesn't match its own log. `hh:mm:ss` gives no hour. `{GMT+8}`, `{Etc/UTC}` and `%d{ISO8601, "UTC"}` give no offset.
9. **Joining or trimming files buries entries.** That happens to a second file's first entry if it has a byte order mark. Under `%p %c - %m`, it also happens to `ERROR a.B -`, whose message was empty and whose last space was trimmed.
