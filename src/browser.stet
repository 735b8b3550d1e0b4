// The state of the instructor's interface: a record's list of walks, or one of them.
import ./app { App }
import ./record { Record }
import ./walk { Walk }

pub type Browser {
  pub readonly record: Frozen<Record>,
  pub selected: Size = 0,
  // The walk whose review or replay is shown in place of the list.
  pub opened: App? = none,
}

pub fn Browser.new(take record: Record) -> Browser { Browser { record: Frozen.of(record) } }

// Does nothing if the record has no walks.
pub fn Browser.open_selected(edit self) {
  // It's the chosen walk, on the record's site, and after just the walks that came before it.
  claim if @record.walks.get(@selected) is some(past) {
    @opened is some(app)
      and app.is_reopened
      and identical(app.walk, Walk.retake(@record.site, @selected, past.events))
      and app.earlier_passes == @record.passes()[..@selected]
  }

  past = @record.walks.get(@selected) else return
  taken = Walk.retake(@record.site, @selected, past.events) catch _ {
    panic("it was retaken when the record was read")
  }

  @opened = App.reopen(taken, @record.passes()[..@selected])
}
