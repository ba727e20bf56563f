// Keeps what's set apart. The officer's commands are in setting_apart.stet.
part of inbox

pub fn Inbox.set_apart(edit self, entry: Apart) { @apart.add(entry) }

pub fn Inbox.share_again(edit self, entry: Apart) { @apart.swap_remove(entry) }

pub fn Inbox.keep_apart_only(edit self, used: Set<Passage>) {
  claim every entry: Apart {
    @apart.has(entry)
      == ((old @apart).has(entry) and any it in used { entry.covers(it.wording, it.listing()) })
  }

  @apart.retain(entry => used.any(it => entry.covers(it.wording, it.listing())))
}

pub fn Inbox.is_set_apart(self, id: Int, wording: Str, listing: Listing) -> Bool {
  claim result
    == (has_entry(@apart, id, wording, listing) or has_entry(@apart, none, wording, listing))

  @apart.any(it => it.covers(wording, listing) and (it.letter_id else id) == id)
}

pub fn Inbox.is_apart_everywhere(self, passage: Passage) -> Bool {
  @apart.any(it => it.covers(passage.wording, passage.listing()) and it.letter_id is none)
}
