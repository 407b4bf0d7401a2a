// The greeting and the help, which tell a new player what to do.
part of screens

const premise = "You keep the shop at the dungeon's mouth, and you've never been down the stairs. "
  + "Others go for you, with your gear and your orders, and you take a share of what they bring "
  + "back. The landlord sells the place in {game.season_days} days. Have {game.deed_price} gold by "
  + "then, and it's yours. They say that a king's crown lies {grid.level_count} levels down."

const first_hint = "Type send to send them as they are, or help for the commands."

const command_help = """
  shop                    your shelf, prices and the tavern
  map                     what you've been told, and when
  room NAME               one room in full, by its name or a place such as c2
  gear                    your gear that's lying underground, by your map
  report [DAY]            hear an expedition's story again
  party hild wren         who goes, up to four
  pack 3 torches rope     what they carry from your shelf
  buy [2 ropes ...]       stock the shelf; by itself, buys what the pack lacks
  route c1 crypt [home]   rooms to visit in order; then they explore, or go home
  route explore           no route
  retreat RULE...         they turn back as soon as any of these is met:
      health N              anyone is down to N health
      deaths N              N of them are dead
      light N               there's light for the walk home and only N turns more
      loot N                they carry N gold in treasure
      turns N               they've been down for N turns
      monsters              they meet any monster
      never                 (by itself) no rule at all
  plan                    the orders so far, which carry over from day to day
  jobs                    the paid jobs that are open
  accept survey           take a job, and pay its deposit; or bounty, or parcel
  send                    send the party down, which takes the day
  wait                    let a day pass
  quit                    give up the season, which isn't saved
  """

const role_help = Role.all.map(role => "A {role.name} {role.purpose}.").join(" ")

const party_help =
  "A step takes a turn, and so does opening a door or hanging a rope. Left to explore, a "
    + "party avoids monsters that it knows are a match for it, but it follows a route whatever is "
    + "on it. If it knows no way to a stop, it searches as warily as it explores, so name any "
    + "dangerous room that it should go through. Names can be shortened. Torches can be lost with "
    + "a dropped pack or a death, so no light rule is sure to keep a party out of the dark."

const job_help = "From day 6, a job is posted each morning, and is open for three days. Jobs never "
  + "steer a party, so give it the route. When a party comes home, a job that you've accepted pays "
  + "its fee and returns your deposit if your map shows it done. A survey needs news of the room's "
  + "floor and its monsters, and a bounty needs news that it has no monsters, from the day that "
  + "you accepted or later. If the job runs out first, you lose the deposit."

const parcel_help = "A parcel job is done when your map shows the parcel in its room. Any party "
  + "that you send takes the parcel from your shelf, in one slot, and puts it down there if they "
  + "have light and the room has no monsters. If the job lapses, a parcel on your shelf goes back "
  + "to its sender."

pub fn greeting(shop: Game, draft: Plan) -> Text {
  title = "THE DUNGEON OUTFITTER (seed {shop.seed})"
  [title, paragraph(premise), morning(shop), plan(shop, draft), first_hint].join("\n\n")
}

pub fn help() -> Text {
  [
    command_help,
    paragraph(role_help),
    paragraph(party_help),
    paragraph(job_help),
    paragraph(parcel_help),
  ].join("\n\n")
}
