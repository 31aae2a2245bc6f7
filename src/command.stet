// Turns a player's line into a command.
import ./bot { Temper }
import ./canyon { Amount, Price, max_load, max_price }
import ./game { Action }
import ./rewards { Reward, max_reward }
import ./trail { Place }

const max_name_size = 16
const default_table = "canyon"

pub type Command =
  | join(name: Text, table_name: Text)
  | bot(name: Text, temper: Temper)
  | dismiss(name: Text)
  | reward(Place, Reward)
  | start
  | leave
  | look
  | map
  | rules
  | help
  | quit
  | act(Action)

// The hint never quotes the line, which could hold anything.
pub data NotUnderstood { hint: Text }

pub fn parse(line: [u8]) -> Command {
  text = line.utf8_lossy().lower_ascii()
  words = text.words().list()
  match words {
    ["join", name] => :join(parse_name(name), default_table)
    ["join", name, table_name] => :join(parse_name(name), parse_name(table_name))
    ["bot", name] => :bot(parse_name(name), :fair)
    ["bot", name, "ruthless"] => :bot(parse_name(name), :ruthless)
    ["dismiss", name] => :dismiss(parse_name(name))
    ["reward", place, coins] => :reward(parse_place(place), parse_reward(coins))
    ["start"] => :start
    ["leave"] => :leave
    ["look"] => :look
    ["map"] => :map
    ["rules"] => :rules
    ["help"] => :help
    ["quit"] => :quit
    else => :act(parse_action(words))
  }
}

fn parse_action(words: [Str]) -> Action {
  match words {
    ["pack", ..] => :pack(words[1..].map(word => parse_place(word)))
    ["buy", amount] => :buy(parse_amount(amount), none)
    ["buy", amount, "from", owner] => :buy(parse_amount(amount), parse_name(owner))
    ["abandon", place] => :abandon(parse_place(place))
    ["go", place] => :go(parse_place(place), false)
    ["go", place, "anyway"] => :go(parse_place(place), true)
    ["deliver"] => :deliver
    ["store", amount, "at", price] => :store(parse_amount(amount), parse_price(price))
    ["rescue"] => :rescue
    ["wait"] => :wait
    else => fail NotUnderstood { hint: usage(words.first() else "") }
  }
}

table usage(verb: Str) -> Str {
  "join"    => "Try: join NAME, or join NAME TABLE"
  "bot"     => "Try: bot NAME, or bot NAME ruthless"
  "dismiss" => "Try: dismiss NAME"
  "reward"  => "Try: reward PLACE COINS"
  "buy"     => "Try: buy OATS, or buy OATS from NAME"
  "abandon" => "Try: abandon PLACE"
  "go"      => "Try: go PLACE"
  "store"   => "Try: store OATS at PRICE"
  "start"   => "Try: start"
  "leave"   => "Try: leave"
  "look"    => "Try: look"
  "map"     => "Try: map"
  "rules"   => "Try: rules"
  "help"    => "Try: help"
  "quit"    => "Try: quit"
  "deliver" => "Try: deliver"
  "rescue"  => "Try: rescue"
  "wait"    => "Try: wait"
  else      => "That isn't a command. Try: help"
}

// Other players see names, so one mustn't be able to hold a control code or pass for a message.
fn parse_name(word: Str) -> Text {
  if word.size > max_name_size or not word.bytes.all(byte => byte is 'a'..='z' | '0'..='9') {
    fail NotUnderstood { hint: "A name is up to {max_name_size} letters (a to z) or digits." }
  }

  word
}

fn parse_place(word: Str) -> Place {
  Place.all.first_where(place => place.name.starts_with(word))
    else fail NotUnderstood { hint: "There's no such place. Try: map" }
}

fn parse_amount(word: Str) -> Amount {
  if word.to_int() is some(number) and Amount.of(number) is some(amount) { return amount }
  fail NotUnderstood { hint: "Give a number of oats from 1 to {max_load}." }
}

fn parse_price(word: Str) -> Price {
  if word.to_int() is some(number) and Price.of(number) is some(price) { return price }
  fail NotUnderstood { hint: "Give a price from 1 to {max_price} coins an oat." }
}

fn parse_reward(word: Str) -> Reward {
  if word.to_int() is some(number) and Reward.of(number) is some(reward) { return reward }
  fail NotUnderstood { hint: "Give a reward from 0 to {max_reward} coins." }
}
