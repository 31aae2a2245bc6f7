// Turns a player's line into a command.
import ./bot { Temper }
import ./canyon { Amount, Price, max_load, max_price }
import ./game { Action }
import ./rewards { Reward, max_reward }
import ./trail { Place }

const max_name_size = 16
const default_table = "canyon"
const amount_hint = "Give a number of oats from 1 to {max_load}."
const price_hint = "Give a price from 1 to {max_price} coins an oat."
const reward_hint = "Give a reward from 0 to {max_reward} coins."

pub type Command =
  | join(name: Text, table_name: Text)
  | bot(name: Text, temper: Temper)
  | dismiss(name: Text)
  | reward(Place, Reward)
  | start
  | leave
  | look
  | map
  | rules
  | help
  | quit
  | act(Action)

// The hint quotes nothing of the line but a command's name, since the rest could hold anything.
pub data NotUnderstood { hint: Text }

pub fn parse(line: [u8]) -> Command {
  text = line.utf8_lossy().lower_ascii()
  words = text.words().list()
  if words.first() is some(verb) and bare_command(verb) is some(order) {
    if words.size > 1 { fail NotUnderstood { hint: "Try: {verb}" } }
    return order
  }

  match words {
    ["join", name] => :join(parse_name(name), default_table)
    ["join", name, table_name] => :join(parse_name(name), parse_name(table_name))
    ["bot", name] => :bot(parse_name(name), :fair)
    ["bot", name, "ruthless"] => :bot(parse_name(name), :ruthless)
    ["dismiss", name] => :dismiss(parse_name(name))
    ["reward", place, coins] =>
      :reward(parse_place(place), parse_number(coins, Reward.of, reward_hint))
    else => :act(parse_action(words))
  }
}

// The commands that take no words.
table bare_command(verb: Str) -> Command? {
  "start"   => :start
  "leave"   => :leave
  "look"    => :look
  "map"     => :map
  "rules"   => :rules
  "help"    => :help
  "quit"    => :quit
  "deliver" => :act(:deliver)
  "rescue"  => :act(:rescue)
  "wait"    => :act(:wait)
  else      => none
}

fn parse_action(words: [Str]) -> Action {
  match words {
    ["pack", ..] => :pack(words[1..].map(word => parse_place(word)))
    ["buy", amount] => :buy(parse_number(amount, Amount.of, amount_hint), none)
    ["buy", amount, "from", owner] =>
      :buy(parse_number(amount, Amount.of, amount_hint), parse_name(owner))
    ["abandon", place] => :abandon(parse_place(place))
    ["go", place] => :go(parse_place(place), false)
    ["go", place, "anyway"] => :go(parse_place(place), true)
    ["store", amount, "at", price] => :store(
      parse_number(amount, Amount.of, amount_hint),
      parse_number(price, Price.of, price_hint),
    )
    else => fail NotUnderstood { hint: usage(words.first() else "") }
  }
}

table usage(verb: Str) -> Str {
  "join"    => "Try: join NAME, or join NAME TABLE"
  "bot"     => "Try: bot NAME, or bot NAME ruthless"
  "dismiss" => "Try: dismiss NAME"
  "reward"  => "Try: reward PLACE COINS"
  "buy"     => "Try: buy OATS, or buy OATS from NAME"
  "abandon" => "Try: abandon PLACE"
  "go"      => "Try: go PLACE"
  "store"   => "Try: store OATS at PRICE"
  else      => "That isn't a command. Try: help"
}

// Other players see names, so one mustn't be able to hold a control code or pass for a message.
fn parse_name(word: Str) -> Text {
  if word.size > max_name_size or not word.bytes.all(byte => byte is 'a'..='z' | '0'..='9') {
    fail NotUnderstood { hint: "A name is up to {max_name_size} letters (a to z) or digits." }
  }

  word
}

fn parse_place(word: Str) -> Place {
  Place.all.first_where(place => place.name.starts_with(word))
    else fail NotUnderstood { hint: "There's no such place. Try: map" }
}

// `in_range` is the `of` of the number's type, such as `Price.of`.
fn parse_number<T>(word: Str, in_range: fn(Int) -> T?, hint: Str) -> T {
  number = word.to_int() else fail NotUnderstood { hint }
  in_range(number) else fail NotUnderstood { hint }
}
