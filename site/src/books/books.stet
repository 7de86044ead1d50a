// The drover's records, for a player who wants the detail.
import widgets/tabs
import ../prose { account_of, date }
import ../rules/drove { Drove }
import ../rules/game { Game }
import ./field_book { FieldBook }
import ./flock_book { FlockBook }
import ./ledger_book { LedgerBook }
import ./year_book { YearBook }

table Book | title: Str | is_kept_at_home: Bool {
  flock    | "Flock"    | false
  ledger   | "Ledger"   | false
  diary    | "Diary"    | false
  fields   | "Fields"   | true
  years    | "Years"    | true
}

pub view Books(game: Game) {
  var wanted = Book.flock
  live shelf = Book.all.filter(book => book.is_kept_at_home or game.stage is :away(_))
  live open = if @shelf.has(@wanted) { @wanted } else { Book.fields }

  <section class="books" aria-label="Records">
    <tabs.Tabs
      id="books"
      aria-label="Records"
      items={@shelf}
      selected={@open}
      on.select={@wanted = value}
    >
      view label(book) { {book.title} }
    </tabs.Tabs>
    <tabs.Panel id="books">
      // The flock book is only hidden while another is open, so that it keeps its ticks and order.
      if game.stage is :away(drove) {
        <div hidden={@open != :flock}><FlockBook drove={drove}/></div>
      }
      match @open {
        :flock => {}
        :ledger => if game.stage is :away(drove) { <LedgerBook ledger={drove.flock.ledger}/> }
        :diary => if game.stage is :away(drove) { <Diary drove={drove}/> }
        :fields => <FieldBook land={game.land()}/>
        :years => <YearBook seasons={game.seasons()}/>
      }
    </tabs.Panel>
  </section>
}

view Diary(drove: Drove) {
  if drove.diary.is_empty() {
    <div class="caption"><p>"The first day is still ahead of you."</p></div>
  }
  <ol class="diary">
    for index, day in drove.diary key index {
      <li><em>"{date(index + 1)}, {drove.weather[index].name}. "</em>{account_of(day)}</li>
    }
  </ol>
}
