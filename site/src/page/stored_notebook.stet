// The notebook in the browser's storage, which all of its tabs share. The rules of that are in
// ledger.stet, and this connects them to the storage, the clock and the other tabs.
import browser
import page
import storage
import ../ledger { Ledger }
import ../notebook { Draft }

var book = Ledger(page.uuid(), texts())

// The oldest line comes first.
pub live lines = @book.lines()

pub live is_damaged = @book.is_damaged
pub live has_unstored = @book.has_unstored()

// Something is stored, even if it's only the time of a Clear.
pub fn has_been_used() -> Bool { not texts().is_empty() }

fn texts() -> Map<Text, Text> {
  var found = Map<Text, Text>()
  for key in Storage.keys(:local).filter(key => key.starts_with(ledger.prefix)) {
    found[key] = Storage.get(:local, key) else continue
  }

  found
}

// Reads what the other tabs have stored, and stores any line or Clear of this tab's.
pub fn catch_up() {
  @book.store(texts(), (key, text) => Storage.set(:local, key, text))
}

live other_tabs = storage.watch(ledger.prefix, on.outside_change: catch_up())

// ## Lines

// They're unstored until `catch_up` succeeds.
pub fn add(drafts: [Draft]) { @book.add(drafts, Clock.now().ms()) }

// Returns true if there were lines waiting, and now there are none.
pub fn store_waiting() -> Bool {
  if not @book.has_unstored() { return false }
  catch_up()
  not @book.has_unstored()
}

// ## Clear

// If the storage is full, it can't tell the other tabs of a Clear, and those are just the ones that
// may have unstored lines. So they're told directly as well.
var clears: BroadcastChannel? = none

task hear_of_clears {
  channel = BroadcastChannel(ledger.prefix)
  @clears = channel
  loop {
    message = await channel.next_message()
    @book.heed_clear(message.data?.as_text() else continue)
    catch_up()
  }
}

pub fn clear() {
  notice = @book.clear(texts(), Clock.now().ms())
  catch_up()
  if @clears is some(channel) { channel.post_message(notice) }
}
