// The diary in the browser's storage, which all of its tabs share. Nothing here touches the screen.
import storage
import ../rules/diary { Diary, Entry }

live slot = storage.slot("walks", Diary {}, on.outside_change: @has_news = true)

// Whether another tab has saved something since `take_news` was last called.
pub var has_news = false

pub live value = @slot.value

// Returns whether there was any. A tab that's frozen isn't told, so this looks for itself.
pub fn take_news() -> Bool {
  @slot.read_again()
  replace(edit @has_news, false)
}

pub fn keep(entry: Entry) { @slot.change(it => it.keep(entry)) }

pub fn reopen(shown: Entry) { @slot.change(it => it.reopen(shown)) }
