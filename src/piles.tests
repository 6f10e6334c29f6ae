// Draws piles of papers for the tests of pairing.
import random
import ./kinds { Kind }
import ./papers { Paper }
import ./samples { paper }

// Most papers of a drawn pile are dated, clear and of one account, so that they meet.
pub table Sort | kind: Kind {
  bill         | :bill
  paid         | :bill  // with a payment of its amount
  noted        | :bill  // with a line for all of it
  part_noted   | :bill  // with a line for a cent, which may be a credit
  payment      | :payment
  receipt      | :receipt
  reminder     | :reminder
  credit       | :credit
  refund       | :refund
  letter       | :other
  bounce       | :other  // from the bank, with no reference
}

pub table When | text: Str {
  january      | "2026-01-10"
  march        | "2026-03-01"
  a_week_on    | "2026-03-08"
  in_march     | "2026-03"
  june         | "2026-06-20"
  december     | "2026-12-15"
  new_year     | "2027-01-05"
}

pub table Quirk | note: Str {
  kept          | "keep: yes"
  unclear       | "ends: soon"
  undated       | ""
  no_amount     | ""
  other_firm    | ""
  policy        | ""
}

pub type Small = Int where 1 <= it <= 3
pub data Item { sort: Sort, when: When, cents: Small, noted_on: When = :march }
pub type Items = List<Item> where it.size <= 9
pub type Quirks = List<(Size, Quirk)> where it.size <= 2
pub data Pile { items: Items, quirks: Quirks, has_reference: Bool }

pub fn Pile.papers(self) -> List<Paper> {
  var all = List<Paper>()
  for at, item in @items {
    quirk = @quirks.first_where(one => one.0 % @items.size == at)?.1
    about = if quirk == :other_firm { "roofer" } else if @has_reference { "gas #A" } else { "gas" }
    date = if quirk == :undated { "" } else { item.when.text }
    amount = if quirk == :no_amount { "" } else { "0.0{item.cents}" }
    if item.sort is :bounce {
      name = "{date} debit returned {amount}"
      all.push(Paper { ..paper(name), files: ["{name} ({at})"] })
      continue
    }

    var kinds: List<Kind> = [if quirk == :policy { :policy } else { item.sort.kind }]
    if item.sort is :paid { kinds.push(:payment) }
    for kind in kinds {
      name = "{date} {about} {amount}"
      found = paper(name, "kind: {kind.name}\n{item.line()}\n{quirk?.note else ""}")
      all.push(Paper { ..found, files: ["{name} {kind.name} ({at})"] })
    }
  }

  all
}

fn Item.line(self) -> Text {
  day = if @noted_on is :in_march { "2026-03-20" } else { @noted_on.text }
  match @sort {
    :noted => "paid: {day}"
    :part_noted => "{if @noted_on is :a_week_on { "credited" } else { "paid" }}: {day} 0.01"
    else => ""
  }
}

pub fn names(all: [Paper]) -> List<Text> { all.flat_map(member => member.files).sorted() }

// A generated Pile leans toward few papers and odd ones. These are fuller, and mostly ordinary.
pub fn from_seed(seed: Int) -> List<Pile> {
  var rng = random.new(seed)
  sorts = Sort.all[..] + [Sort.bill, :paid, :paid, :payment, :receipt, :reminder]
  quirks = Quirk.all[..] + [Quirk.other_firm, :other_firm, :other_firm]
  amounts: [Small] = [1, 1, 1, 2, 2, 3]
  List.filled_by(10, _ => Pile {
    items: List.filled_by(3 + rng.below(6), _ => Item {
      sort: pick(edit rng, sorts),
      when: pick(edit rng, When.all),
      cents: pick(edit rng, amounts),
      noted_on: pick(edit rng, When.all),
    }),
    quirks: List.filled_by(rng.below(3), _ => (Size(rng.below(9)), pick(edit rng, quirks))),
    has_reference: rng.below(2) == 0,
  })
}

fn pick<T: Plain>(edit rng: random.Rng, choices: [T]) -> T { choices[rng.below(choices.size)] }
