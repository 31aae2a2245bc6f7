// Puts what happens in a game into words. Every line ends with a newline.
import ./canyon { Outlook, rescue_fee, sack_weight, max_load }
import ./game { Event, Game }
import ./rewards
import ./trail { Place }

pub fn oats(count: Int) -> Text { count.with_noun("oat", "oats") }

pub fn coins(count: Int) -> Text { count.with_noun("coin", "coins") }

pub fn places(list: [Place]) -> Text { list.map(place => place.name).join(", ") }

pub fn mail(sacks: [Place]) -> Text {
  if sacks.is_empty() { "no mail" } else { "mail for {places(sacks)}" }
}

// `after` is the game once the move has been made.
pub fn report(events: [Event], after: Game) -> Text {
  events.map(event => describe(event, after)).join("")
}

// `after` is the game once the event has happened.
fn describe(event: Event, after: Game) -> Text {
  carriers = after.canyon.carriers
  match event {
    :packed(seat, sacks) => {
      carrier = carriers[seat]
      "{carrier.name} packs {mail(sacks)}, leaving room for {oats(carrier.max_oats())}.\n"
    }
    :bought(buyer, owner, amount, _) if buyer == owner =>
      "{carriers[buyer].name} takes back {oats(amount)}, and now carries {carriers[buyer].oats}.\n"
    :bought(buyer, owner, amount, cost) =>
      "{carriers[buyer].name} pays {carriers[owner].name} {coins(cost)} for {oats(amount)} at "
        + "{carriers[buyer].place.name}, and now carries {carriers[buyer].oats}.\n"
    :abandoned(seat, address) => "{carriers[seat].name} abandons the sack for {address.name}.\n"
    :traveled(seat, from, to) => {
      verb = if to.depth < from.depth { "climbs" } else { "goes down" }
      "{carriers[seat].name} {verb} to {to.name}, with {oats(carriers[seat].oats)} left.\n"
    }
    :cashed(seat, amount) =>
      "{carriers[seat].name} cashes receipts for {coins(amount)}, and has {carriers[seat].coins}.\n"
    :delivered(seat, pay, is_first) => {
      carrier = carriers[seat]
      what = if is_first { "the season's first mail" } else { "mail" }
      "{carrier.name} brings {what} to {carrier.place.name}: a receipt for {coins(pay)}.\n"
    }
    :stored(seat, amount, price) => {
      carrier = carriers[seat]
      "{carrier.name} stores {oats(amount)} at {carrier.place.name}, at {coins(price)} an oat.\n"
    }
    :rescued(seat) => "The ranger tows {carriers[seat].name} to the rim, for {coins(rescue_fee)} and any receipts.\n"
    :waited(seat) => "{carriers[seat].name} waits.\n"
    :outlook_changed(seat, outlook) => describe_outlook(carriers[seat].name, outlook)
  }
}

fn describe_outlook(name: Str, outlook: Outlook) -> Text {
  match outlook {
    :safe => "{name} is out of danger.\n"
    :at_risk(short, stores) =>
      "WARNING: {name} is {oats(short)} short, and is counting on feed at {places(stores)}.\n"
    :stranded => "STRANDED: {name} has no route home with the feed now on the trail.\n"
  }
}

pub fn canyon_refusal(refusal: canyon.Refusal) -> Text {
  match refusal {
    :no_path(from, _) => "From {from.name} you can go to: {places(from.neighbors())}.\n"
    :too_few_oats(needed, carried) => "That takes {oats(needed)}, and you have {carried}.\n"
    :too_heavy(room) =>
      "There's only room for {room} on your mule. An oat weighs 1, and a sack {sack_weight}.\n"
    :not_for_sale(0) => "They have no store here.\n"
    :not_for_sale(available) => "That store has only {oats(available)}.\n"
    :at_rim => "Oats are free at the rim. Leave your store further down.\n"
    :below_rim => "Mail is packed at the rim.\n"
    :no_mail_waiting(place) => "The post office has no more mail for you to take to {place.name}.\n"
    :no_sack(place) => "You have no sack for {place.name}.\n"
    :not_stranded => "The ranger only comes for the stranded, and you have a way home.\n"
  }
}

pub fn game_refusal(refusal: game.Refusal) -> Text {
  match refusal {
    :not_your_turn => "It isn't your turn.\n"
    :would_be_stranded(to) =>
      "WARNING: you would be stranded at {to.name}. If you mean it: go {to.name} anyway\n"
    :no_such_carrier => "Nobody in this game has that name.\n"
    :no_store_here => "There's no store here.\n"
  }
}

pub fn reward_refusal(refusal: rewards.Refusal) -> Text {
  match refusal {
    :at_rim => "The rim takes no reward.\n"
    :outpays_deeper(shallow, first_pay, deep, later_pay) =>
      "A deeper delivery has to pay more, but first mail at {shallow.name} would pay {first_pay}, "
        + "and later mail at {deep.name} {later_pay}.\n"
  }
}
