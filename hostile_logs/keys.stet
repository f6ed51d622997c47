// Like main.stet, for layouts whose keys may be unset.
import ./limits { read_as_one_item, types }

fn main() {
  read_as_one_item("%user:" + `%X{pid}%X{took}:%X{name}:`.repeat(4) + "! %msg", "", ":")
  read_as_one_item(`%user%X{pid:-0}%X{took:-0.0}! %msg`, "", "0")
  read_as_one_item(`>%msg%X{pid}`, ">", "a\n")
  read_as_one_item(`>%msg [%X{pid}]`, "> []", "\n\tat [5]")
  for piece in [" [a]", "1 [1]", "1 [a]\n", "1.1.", " 2027-01-08 09:30:00"] {
    read_as_one_item(`>%msg%X{pid} [%user]`, ">", piece)
    read_as_one_item(`>%.500000msg%X{took}%X{pid}%?{;%name}.%user`, ">", piece)
    read_as_one_item(`>%msg%notEmpty{%X{time} }[%user`, ">", piece)
  }

  // These lines are all padding, or all padded defaults.
  for (name, _) in types {
    for width in ["500000", "-500000"] {
      read_as_one_item("%user %{width}X\{{name}}!", "", " ")
      read_as_one_item("%user %{width}X\{{name}:-é}!", "", " ".repeat(499_998) + "é")
    }
  }
}
