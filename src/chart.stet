// Dated knowledge of the dungeon. The shop's map, an adventurer's memory and a notebook's pages are
// all charts, and news travels by merging one into another.
import ./gear { Thing }
import ./grid { Edge, Spot }
import ./scenery { Band, Chamber, Way }

pub data Floor { things: List<Thing> = [], bodies: List<Text> = [] }

pub type Fact =
  | name(Spot, Chamber)
  | way(Edge, Way)
  | monsters(Spot, Band?)
  | floor(Spot, Floor)
  | trap(Spot)

// What a fact is about. A chart holds one fact on each subject, so that a glimpse of a room's
// monsters doesn't make the old news of its floor look fresh.
pub type Subject = name(Spot) | way(Edge) | monsters(Spot) | floor(Spot) | trap(Spot)

pub fn Fact.subject(self) -> Subject {
  match self {
    :name(spot, _) => :name(spot)
    :way(edge, _) => :way(edge)
    :monsters(spot, _) => :monsters(spot)
    :floor(spot, _) => :floor(spot)
    :trap(spot) => :trap(spot)
  }
}

// Only one party goes down in a day, and `order` counts its sightings.
pub data When { day: Int, order: Int }
pub When is Ordered

pub type Source = word_of(Text) | notes_of(Text)
pub data Sighting { fact: Fact, when: When, source: Source }

pub type Chart { pub readonly sightings: Map<Subject, Sighting> = Map() }
  claim every subject, sighting in @sightings { sighting.fact.subject() == subject }
  claim every method { is_as_fresh(self, old self) }

// Whether `chart` has news of all that `other` has, and none of it older.
pub spec fn is_as_fresh(chart: Chart, other: Chart) -> Bool {
  every subject, theirs in other.sightings {
    chart.sightings.get(subject) is some(ours) and ours.when >= theirs.when
  }
}

pub fn Chart.new() -> Chart {
  claim result.sightings.size == 0

  Chart {}
}

// Keeps the sighting, unless the chart has news of its subject that's at least as recent.
pub fn Chart.record(edit self, sighting: Sighting) {
  claim @sightings.get(sighting.fact.subject()) is some(kept) and kept.when >= sighting.when
  claim every subject, kept in @sightings {
    kept == sighting or (old @sightings).get(subject) == kept
  }

  subject = sighting.fact.subject()
  if @sightings.get(subject) is some(known) and known.when >= sighting.when { return }
  @sightings[subject] = sighting
}

pub fn Chart.merge(edit self, other: Chart) {
  claim is_as_fresh(self, other)
  claim every subject, kept in @sightings {
    (old @sightings).get(subject) == kept or other.sightings.get(subject) == kept
  }

  for _, sighting in other.sightings { @record(sighting) }
}

pub fn Chart.has(self, subject: Subject) -> Bool { @sightings.has(subject) }

pub fn Chart.chamber(self, spot: Spot) -> Chamber? {
  if @sightings.get(:name(spot))?.fact is some(:name(_, chamber)) { chamber } else { none }
}

pub fn Chart.way(self, edge: Edge) -> Way? {
  if @sightings.get(:way(edge))?.fact is some(:way(_, way)) { way } else { none }
}

// None if the room was empty, or nobody has looked.
pub fn Chart.band(self, spot: Spot) -> Band? {
  if @sightings.get(:monsters(spot))?.fact is some(:monsters(_, band)) { band } else { none }
}

pub fn Chart.floor(self, spot: Spot) -> Floor? {
  if @sightings.get(:floor(spot))?.fact is some(:floor(_, floor)) { floor } else { none }
}

// Whether the chart says what's on a room's floor, and on every side of it.
pub fn Chart.is_surveyed(self, spot: Spot) -> Bool {
  @has(:floor(spot)) and spot.sides().all(side => @has(:way(side.edge)))
}

// A room's name, or its reference if the chart has no name for it.
pub fn Chart.title(self, spot: Spot) -> Text {
  @chamber(spot).map(chamber => chamber.title()) else spot.label()
}
