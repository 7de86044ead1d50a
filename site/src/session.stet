// The game that's being played, and what the player is part way through choosing.
import crc
import storage
import widgets/dialog
import widgets/toasts
import ./prose { ending_of_bargain }
import ./rules/country { Way }
import ./rules/drove { Drove }
import ./rules/game { Game, Move }
import ./rules/inns { Terms }
import ./rules/order { Order, suggested_order }

const save_key = "geese-to-market"

// A damaged save stays where it is until the first move. The new game draws its luck from that
// text, so that a reload shows the same offers.
var first_game = if Storage.get(:local, save_key) is some(text) {
  Game(crc.crc32(0, text))
} else {
  new_game()
}

live saved = storage.slot(save_key, @first_game, on.outside_change: forget_choices())

pub live game = @saved.value
pub live is_save_unreadable = @saved.is_unreadable
pub live drove: Drove? = if @game.stage is :away(drove) { drove } else { none }

// A tab keeps its game if the save is damaged under it. Only one that opened on a damaged save has
// had to start a new game.
pub var was_save_ever_sound = false

task note_sound_save {
  run while not @is_save_unreadable

  @was_save_ever_sound = true
}

// A first game is saved before any move, or a reload would bring other offers.
task save_first_game {
  run while @saved.found is none and not @is_save_unreadable

  shown = @game
  if shown.stage is :at_home(_) { start_afresh(shown) }
}

// This is none until the player changes the order that was suggested.
var own_order: Order? = none
pub live order = @own_order else suggested_order(@game.purse())

var chosen_way: Way? = none
pub live way_ahead: Way? = if @drove?.trail.way() is some(way) { way } else { @chosen_way }

// The birds in hand that are ticked in the flock book.
pub var ticked: List<Int> = []

fn new_game() -> Game { Game(u32(Random.below(1_000_000_000))) }

fn forget_choices() {
  @own_order = none
  @chosen_way = none
}

pub fn choose(way: Way) { @chosen_way = way }

pub fn tick(take birds: List<Int>) { @ticked = birds }

pub fn change_order(changed: Order) { @own_order = changed }

// Every control on the page makes its move here. Returns whether the move was accepted.
pub fn make_move(move: Move) -> ignorable Bool {
  were_open = @drove?.open_bargains() else []
  if not play(move) { return false }

  tell_of_losses(were_open)
  has_walked = move is :on_the_road(:walk(_)) | :pay_with_goose(:toll(_))
  if has_walked or move is :set_out(_) | :go_home { forget_choices() }
  if has_walked { march() }
  true
}

// Another tab may have saved a move that this one hasn't heard of yet. The player chose by what was
// on the screen, so no other game is played on.
fn play(move: Move) -> Bool {
  shown = @game
  is_allowed = @saved.change(it => it == shown and it.play(move))
  if not is_allowed { refuse() }
  is_allowed
}

// A control only makes a move that's allowed, so a refusal means that another tab got in first.
fn refuse() { toasts.show("That can't be done any more.", kind: :warning) }

// Asks about the game as it stands. A yes is refused if the game has changed meanwhile.
pub fn confirm(
  title: Str,
  detail: Str,
  accept: Str,
  decline: Str,
  is_destructive: Bool = false,
) -> Bool {
  claim not result or dialog.confirm returned true

  asked_of = copy @game
  is_agreed = await dialog.confirm(
    title,
    detail: detail,
    accept: accept,
    decline: decline,
    is_destructive: is_destructive,
  )
  if is_agreed and @game != asked_of {
    refuse()
    return false
  }

  is_agreed
}

// On a phone, the list of bargains may be out of sight.
fn tell_of_losses(were_open: [Terms]) {
  for bargain in @drove?.bargains else [] {
    if bargain.outcome is :lost(_)
        and were_open.has(bargain.terms)
        and ending_of_bargain(bargain) is some(news) {
      toasts.show(news, kind: :warning, duration: 8s)
    }
  }
}

// The day's walk has already happened. This only keeps legs moving while the scenery slides by.
pub action march() {
  restart if running

  await sleep(1.4s)
}

pub fn start_afresh(shown: Game) {
  fresh = new_game()
  is_replaced = @saved.change(it => {
    if it != shown { return false }
    it = fresh
    true
  })

  if is_replaced { forget_choices() } else { refuse() }
}
