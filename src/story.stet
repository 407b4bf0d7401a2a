// Puts a party's day into a survivor's words.
import ./chart { Chart }
import ./expedition { Event, Peril }
import ./gear { Thing }
import ./grid { Side, Spot, mouth }
import ./leader { Reason }
import ./scenery { Band, Way }
import ./wording { series }

// Runs of dull events, such as a walk through familiar rooms, are gathered into one sentence.
type Teller {
  map: read Chart,
  undescribed: List<Spot>,
  paragraphs: List<Text> = [],
  sentences: List<Text> = [],
  trail: List<Text> = [],
  taken: List<Thing> = [],
  left: List<Thing> = [],
  foe: Band? = none,
  rounds: Int = 0,
}

// `new_rooms` are described as the party first enters them.
pub fn tell(events: [Event], map: Chart, new_rooms: [Spot]) -> List<Text> {
  var teller = Teller { map, undescribed: copy new_rooms }
  for event in events { teller.hear(event) }
  teller.end_paragraph()
  teller.paragraphs
}

fn Teller.hear(edit self, event: Event) {
  match event {
    :entered(side, way) => @enter(side, way)
    :fixed(:rope) => @say("We hung a rope in the shaft.")
    :fixed(_) => @say("We wedged a door open.")
    :went_dark => @say("We had no more light, and went on by touch.")
    :took(thing) => @taken.push(thing)
    :left(thing) => @left.push(thing)
    :delivered(parcel) => @say("We put down {wording.things([parcel])}.")
    :found_bodies(names) => @say("We found what was left of {series(names)}.")
    :found_notes(day) => @say("There was a notebook, with its last entry on day {day}.")
    :met(band) => @meet(band)
    :ambushed(band) => @face(band, "Our noise brought {band.describe()} down on us.")
    :fought => @rounds += 1
    :won(name) => @say(victory(name, @foe else panic("a fight begins with a meeting"), @rounds))
    :fled => @say(if @rounds == 0 { "We ran for it." } else { "We broke off the fight and ran." })
    :dropped_pack(name) => @say("{name}'s pack was left behind.")
    :spotted_trap(name) => @say("{name} spotted a trap.")
    :sprang_trap(name) => @say("{name} stepped on a trap.")
    :fell(name) => @say("{name} took a fall in the dark.")
    :treated(name) => @say("{name} needed a salve.")
    :died(name, peril) => @say(death(name, peril))
    :turned_back(reason) => {
      @end_paragraph()
      @say("{explain(reason)}, so we turned back.")
    }
  }
}

fn Teller.enter(edit self, side: Side, way: Way) {
  room = side.beyond
  if not @taken.is_empty() { @catch_up() }
  if room == mouth {
    by_way = if @trail.is_empty() { "" } else { " by way of {series(@trail)}" }
    @trail.clear()
    return @say("We came up{by_way}.")
  }

  if @undescribed.find(room) is some(nth) and @map.chamber(room) is some(chamber) {
    _ = @undescribed.remove(nth)
    @end_paragraph()
    return @say("{approach(side, way)} is the {chamber.title()}, {chamber.description}.")
  }

  @trail.push(if @map.chamber(room) is none { room.label() } else { "the {@map.title(room)}" })
}

// The wording goes by the place in the story, so that it varies but a retelling is the same.
fn Teller.meet(edit self, band: Band) {
  pastimes = scenery.pastimes(band.beast)
  pastime = pastimes[(@paragraphs.size + @sentences.size + band.count()) % pastimes.size]
  @face(band, "We walked in on {band.describe()}, {pastime}.")
}

fn Teller.face(edit self, band: Band, sentence: Str) {
  @foe = band
  @rounds = 0
  @say(sentence)
}

fn Teller.say(edit self, sentence: Str) {
  @catch_up()
  @sentences.push(sentence)
}

fn Teller.catch_up(edit self) {
  if @trail.pop() is some(last) {
    through = if @trail.is_empty() { "" } else { " through {series(@trail)}" }
    @sentences.push("We went{through} to {last}.")
    @trail.clear()
  }

  if not @taken.is_empty() {
    traded = if @left.is_empty() { "" } else { ", and left {wording.things(@left)} to make room" }
    @sentences.push("We took {wording.things(@taken)}{traded}.")
    @taken.clear()
    @left.clear()
  }
}

fn Teller.end_paragraph(edit self) {
  @catch_up()
  if not @sentences.is_empty() { @paragraphs.push(@sentences.join(" ")) }
  @sentences.clear()
}

fn approach(side: Side, way: Way) -> Text {
  toward = side.direction.name
  heading = toward[..1].upper_ascii() + toward[1..]
  match way {
    :stairs => "{heading} the stairs"
    :shaft | :roped_shaft => "{heading} the rope"
    :door | :wedged_door => "Through a door to the {toward}"
    :tunnel | :wall => "{heading} along a tunnel"
  }
}

fn victory(name: Str, foe: Band, rounds_before: Int) -> Text {
  them = if foe.count() == 1 { "it" } else { "them" }
  match rounds_before {
    0 => "We made short work of {them}."
    1 | 2 => "We fought, and {name} struck the last blow."
    else => "It was a long fight before {name} finished {them}."
  }
}

fn death(name: Str, peril: Peril) -> Text {
  match peril {
    :beast(beast) => "A {beast.name} killed {name}."
    :trap | :fall => "It killed {name}."
  }
}

table explain(reason: Reason) -> Str {
  :rule(:health(_)) => "We were too badly hurt"
  :rule(:deaths(_)) => "We'd lost enough"
  :rule(:light(_))  => "The light was running low"
  :rule(:loot(_))   => "We had what we came for"
  :rule(:turns(_))  => "Our time was up"
  :rule(:monsters)  => "You'd told us not to fight"
  :late             => "It was getting late"
  :route_ended      => "That was as far along your route as we could go"
  :nothing_left     => "There was nowhere new that we could reach and dared to go"
  :darkness         => "There was no exploring in the dark"
}
