fn took(specks: Difference) -> Entry { Entry { specks, is_forgiven: false, is_in_reach: true } }

fn let_off(specks: Specks) -> Entry {
  Entry { specks: -specks, is_forgiven: true, is_in_reach: true }
}

// Returns the shortages that would be forgiven next. These entries are oldest first.
fn forgivable(entries: [Entry]) -> List<Int> {
  List.filled_by(20, n => n + 1).filter(missing => forgives(entries.reversed(), missing))
}

expect forgivable([]) == []
expect forgivable([took(2), took(3)]) == [3, 5]
expect forgivable([took(2), took(3), let_off(3)]) == [2]
expect forgivable([took(2), Entry { ..took(4), is_in_reach: false }, took(3)]) == [3, 5]

// A shortage that was too small to show uses up the crumbs before it, but not those after it.
expect forgivable([took(2), took(3), took(-1)]) == [2, 4]
expect forgivable([took(-5), took(2), took(3)]) == [3, 5]

// The meals whose crumbs were forgiven have been undone, so later crumbs first make up for them.
expect forgivable([let_off(5), took(2), took(3)]) == []
expect forgivable([let_off(5), took(2), took(3), took(4)]) == [4]
