# Reviews

## 2027-01-08, at aa8e139
One bug was found. Everything below was seen through a caller that imports the package, with pairs split.

Tried:
- Layouts as Logback, Log4j and Spring Boot users write them, with color, traces, CR LF, byte order marks, odd time formats, and messages that look like fields or entries.
- About 580,000 generated lines with set and unset keys, against a separate list of every way to read each one. The only misses were where the digits of two values touch (see 4 below).
- 42,000 generated logs with no typed key, against the build from before keys could be unset. Every answer was the same. Their speeds weren't compared.
- 20 logs made to be slow, at 100 KB and 400 KB. Time grew about in step with size, apart from 10 below.

### Bug
**1. A type for a key named `n` turns the layout's closing `%n` into a field.** Take `%p [%X{n}] %m%n`, with `n` an int, as in README.md's table of unset keys.

| Log | Right answer | What it gave, with no warning |
|-|-|-|
| `INFO [] retry 3` | No `n`, and the message `retry 3` | `n` is 3, and the message is `retry ` |
| `INFO [7] failed order=1093` | `n` is 7, and `order` is `1093` | A second `n` of 1093, and an empty `order` |
| `ERROR [7] failed`, `java.io.IOException: status 503`, and a frame | `n` is 7, and the trace is unchanged | A second `n` of 503, which is cut out of the trace |

Likewise, `%p [%X{n}]%n` leaves `INFO [7]` unmatched, `%p [%X{n}] %m%n%ex` is refused for lack of a type for `ex`, and with `n` a word the first layout is refused for adjacent free text.

README.md says that `%n` and `%n%ex` are the end of the layout, with no exception. The same layout without `%n` reads the first two lines rightly. A test in layout/syntax.tests expects a typed `%n` to be a field, but neither README.md nor NOTES.md gives that rule, and nearly every pasted layout ends with `%n`.

### For the owner to decide
These follow a written rule, or fall in a gap that the documents name or leave open. Each could hurt a user, and the likeliest come first. `id` is an int.

1. **An unset word key takes the next field.** Under `%p|%X{user}|%c|%m`, with `user` a word, `INFO||shop.Api|GET /a|200` gives the user `|shop.Api`, the logger `GET /a` and the message `200`. As text, the key is read rightly. And `%p %X{user:-not set} %m` reads `INFO not set a` with the user `not`. Both come of trying a value first.
2. **An object's text is taken for pairs.** `saved Order{id=7, state=NEW, total=5}` gives the message `saved Order{id=7,`, with the values `NEW,` and `5}`. `token YWJjZGU=` loses its token to a pair's key.
3. **An exception whose text has several lines gives the trailing fields.** Under `%p %m [%t]`, take `ERROR failed [main]`, `java.sql.SQLException: bad value [42]`, `  Detail: x` and a frame. The thread is `42`. A frame's `[app.jar:1]` also becomes the thread if the entry's own was cut off.
4. **An unset key can still bury an entry,** which the ticket says must never happen. Under `%p %pid%X{tier}%L %m`, with `tier` a choice, `INFO 12 b` joins the message before it, though it can only be pid 1 and line 2. NOTES.md has this as an open question.
5. **A key that's unset inside `%notEmpty{…}` takes text that Log4j wrote for something else.** `%p %m%notEmpty{ [%X{id}]}` reads `INFO found []` as the message `found`. This is an open question too.
6. **A key that touches the message moves its end.** `%p %m%X{id} [%t]` reads `INFO got [1, 2] items [main]` with the thread `1, 2] items [main`, which is an open question. And under `%p %m%X{id}`, a message of the two lines `row 5` and `done`, logged with no `id`, gives `id` 5.
7. **A value that only just fails buries its entry, and nothing says so.** That happens to an int key of `18446744073709551615` or `null`, a float key of `NaN`, and an empty `%L`.
8. **A key's type also applies to the standard field of that name.** With `method` one of `GET` and `POST`, `%p %M [%X{method}] %m` doesn't match `INFO handle [GET] a`.
9. **Some times compile, and then lose their zone or never match.** `%d{ISO8601, UTC, en-US}` gives no offset, though `%d{ISO8601, UTC}` does. `%.12d{yyyy-MM-dd HH:mm:ss.SSS}` doesn't match `09:30:00.250`.
10. **A plain `:custom` function can take time that grows with the square of a line.** With one that counts hex digits, `>%m%X{h}!` took 0.7 s on 100 KB of them, and 11.5 s on 400 KB.
