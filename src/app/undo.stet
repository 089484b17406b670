// Replacing the sheet's voyage, and going back and forth among those that it has had.
part of app

// Every edit goes through here, so that it can be undone.
fn App.change(edit self, take changed: Voyage, action: Edit) {
  claim @plan == old changed

  if changed == @plan { return }
  @past.push(Frozen.of(@plan))
  @undone.clear()
  @replace_plan(changed, action)
}

pub fn App.undo(edit self) {
  claim @plan == ((old @past).last()?.value else old @plan)
  claim (old @past).is_empty() or @undone.last()?.value == old @plan

  earlier = @past.pop() else return @tell(notices.nothing_to_undo)
  @undone.push(Frozen.of(@plan))
  @replace_plan(earlier.into_owned(), :undo)
}

pub fn App.redo(edit self) {
  claim @plan == ((old @undone).last()?.value else old @plan)

  later = @undone.pop() else return @tell(notices.nothing_to_redo)
  @past.push(Frozen.of(@plan))
  @replace_plan(later.into_owned(), :redo)
}

// Puts a voyage on the sheet, and says so. It's for the caller to keep the one that's replaced.
fn App.replace_plan(edit self, take changed: Voyage, action: Edit) {
  @notice = notices.edited(action, @plan, changed)
  @plan = changed
  @cursor.keep_within(@plan)
}
