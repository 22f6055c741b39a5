// The rows of the table of scores, and of the table of what friends give up.
import fields
import ./balance { Balance }
import ./compromise
import ./contest { Contest }
import ./polygon { Form }
import ./ranking { Marks }
import ./territory
import ./triangle

// The table sorts by the numbers, and shows the texts that go with them.
pub data Entry {
  who: Size,
  name: Text,
  first: Int,
  second: Int,
  third: Int,
  place: Int,
  place_text: Text,
  score: F64,
  score_text: Text,
  territory_rank: Int,
  territory_text: Text,
}

pub Entry is fields.Fields

pub fn entries(show: Contest, at: Balance) -> List<Entry> {
  field = show.field()
  holdings = field.map(marks => holding(marks, field))
  ranking.standings(field, at).map(standing => {
    (marks, held) = (field[standing.who], holdings[standing.who])
    Entry {
      who: standing.who,
      name: show.name(standing.who).plain,
      first: marks[0],
      second: marks[1],
      third: marks[2],
      place: standing.place,
      place_text: standing.label(),
      score: standing.score.to_float(),
      score_text: standing.score.exact(),
      territory_rank: holdings.count(other => other.is_less_than(held)),
      territory_text: held.text(),
    }
  })
}

// The size of a territory. Only an area has any share of the triangle.
data Holding { form: Form, share: F64 }

fn holding(marks: Marks, field: [Marks]) -> Holding {
  corners = territory.corners(marks, field)
  form = polygon.form_with(corners.size)
  Holding {
    form,
    share: if form == :area { triangle.share(triangle.outline(corners)) } else { 0.0 },
  }
}

fn Holding.is_less_than(self, other: Holding) -> Bool {
  if @form == other.form { @share < other.share } else { Int(@form) < Int(other.form) }
}

fn Holding.text(self) -> Text {
  match @form {
    :nothing => "None"
    :point => "A point"
    :line => "A line"
    :area => if @share < 0.1 { "Under 0.1%" } else { "{@share.to_fixed(1)}%" }
  }
}

expect holding([5, 1, 1], [[5, 2, 2]]).text() == "A point"
expect holding([5, 2, 1], [[5, 2, 2]]).text() == "A line"
expect holding([1, 0, 0], [[0, 1, 1]]).text() == "25.0%"

pub data Amount { text: Text, is_largest: Bool }

// The amounts are in the friends' order.
pub data Concession { who: Size, name: Text, place: Text, amounts: List<Amount> }

pub Concession is fields.Fields

pub fn concessions(show: Contest) -> List<Concession> {
  compromise.placings(show.field(), show.balances()).map(placing => Concession {
    who: placing.who,
    name: show.name(placing.who).plain,
    place: ranking.place_label(placing.place, placing.is_tied),
    amounts: placing.amounts.map(it => Amount {
      text: it.exact(),
      is_largest: placing.is_largest(it),
    }),
  })
}
