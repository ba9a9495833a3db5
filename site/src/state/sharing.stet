// A link holds a copy of the whole pool after its #, so sharing needs no server.
import browser
import codec
import json
import widgets/dialog
import widgets/toasts
import ../rules/pool { Pool }
import ../warnings
import ./clock
import ./saved
import ./shelf { Replacement, StaleWarning }
import ./stored { read_pool }

const prefix = "#pool="

pub action copy_link() {
  skip if running

  code = codec.base64_url(json.encode(saved.pool.as_shared()))
  if await Clipboard.write("{window.origin}{window.location.pathname}{prefix}{code}") {
    toasts.show("Copied a link to the pool as it is now.", kind: :success)
  } else {
    toasts.show("This browser wouldn't copy the link.", kind: :error)
  }
}

task watch_address {
  loop {
    await next_draw()
    fragment = window.location.hash
    if fragment.strip_prefix(prefix) is some(code) {
      await open_link(code)

      // Another link may have come while this one was asking.
      if window.location.hash != fragment { continue }

      // If the link stayed, a reload would offer this copy again, over any later changes.
      window.history.replace_state(none, "", window.location.pathname)
    }

    await Window.wait_for(["hashchange"])
  }
}

fn open_link(code: Text) {
  if read_code(code) is some(shared) {
    await offer(source_of(shared) else shared)
    if saved.pool != shared and saved.pool.as_shared() == shared { clock.go_to(shared.clock) }
  } else {
    toasts.show("That link is damaged, so its pool can't be opened.", kind: :error)
  }
}

// The pool in this browser that Share would give this link for. It differs only by its clock, so
// the link mustn't push a pool off the shelf to make room for a copy.
fn source_of(shared: Pool) -> Pool? {
  if saved.pool.as_shared() == shared { return saved.pool }
  if saved.kept_pool?.as_shared() == shared { saved.kept_pool } else { none }
}

fn read_code(code: Str) -> Pool? {
  bytes = try codec.from_base64_exact(code, codec.base64_url_safe)
  read_pool(try bytes.utf8())
}

// It asks again if another tab has meanwhile changed which pool would be dropped.
fn offer(shared: Pool) {
  loop {
    replacement = saved.replacement(shared)
    if not await may_open(shared, replacement) { return }
    saved.replace_pool(shared, replacement.dropped()) catch StaleWarning(_) { continue }
    return
  }
}

fn may_open(shared: Pool, replacement: Replacement) -> Bool {
  if saved.is_first_visit or shared == saved.pool { return true }
  await dialog.confirm(
    "Open the shared pool for {shared.river}?",
    detail: warnings.before_link(shared, replacement),
    accept: "Open it",
    decline: "Keep mine",
  )
}
