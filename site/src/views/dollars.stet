// A budget as she types it, with or without a dollar sign.
import unicode
import ../rules/plan { Budget }

pub data Dollars { amount: Budget }

pub Dollars is Shown {
  fn text(self) -> Text { "{@amount}" }
}

pub Dollars is FromText {
  fn read(text: Str) -> Dollars? {
    typed = with_plain_digits(text)
    (front, back) = (typed.strip_prefix("$") else typed).trim().cut(',')

    // A comma only parts the thousands, so "14,00" isn't taken for $1,400.
    if back is some(units) and (units.size != 3 or (try front.to_int()) == 0) { return none }

    Dollars { amount: try Budget.of(try "{front}{back else ""}".to_int()) }
  }
}

// The page's number fields take the digits of any keyboard.
fn with_plain_digits(text: Str) -> Text {
  var plain = ""
  for char in unicode.nfkc(text).chars {
    if unicode.digit_value(char) is some(digit) {
      plain.add("{digit}")
    } else {
      plain.push_char(char)
    }
  }

  plain
}

test "any budget is read with or without its sign and its comma" (amount: Budget) {
  typed = each("{amount}", "${amount}", amount.with_commas(), "$ {amount.with_commas()}")
  expect Dollars.read(typed)?.amount == amount
}

expect Dollars.read("＄１４，０００")?.amount == 14_000 and Dollars.read("١٤٠٠٠")?.amount == 14_000

test "what isn't whole dollars is refused" {
  expect Dollars.read(
    each("$", "$$5", "5$", "$-5", "$14,00", "$,400", "$1400,000", "$12.50", "$1,000,000")
  ) is none
}
