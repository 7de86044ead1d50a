// The drover's records, for a player who wants the detail.
import widgets/tabs
import ../rules/game { Game }
import ./flock_book { FlockBook }
import ./ledger_book { LedgerBook }

table Book | title: Str {
  flock    | "Flock"
  ledger   | "Ledger"
}

pub view Books(game: Game) {
  var open = Book.flock

  :away(drove) = game.stage else return

  <section class="books" aria-label="Records">
    <tabs.Tabs
      id="books"
      aria-label="Records"
      items={Book.all}
      selected={@open}
      on.select={@open = value}
    >
      view label(book) { {book.title} }
    </tabs.Tabs>
    <tabs.Panel id="books">
      match @open {
        :flock => <FlockBook drove={drove}/>
        :ledger => <LedgerBook ledger={drove.flock.ledger}/>
      }
    </tabs.Panel>
  </section>
}
