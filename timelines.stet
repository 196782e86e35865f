// Says what each call should do to the lists that undo and redo would give.
//
// These definitions are only for the claims, and are never compiled. They hold whole lists, and
// mustn't call the code that they judge.

// In `past` and in `future`, the list that's nearest the present is last.
pub spec data Timeline<T: Owned> {
  past: List<List<T>>,
  present: List<T>,
  future: List<List<T>>,
  limit: Int,
  open_groups: Int,
  group_has_step: Bool,       // The open groups have begun a step.
  group_makes_no_step: Bool,  // They've made a cut that can't be undone.
}

// With a limit of 0, there's only the present.
pub spec fn without_history<T: Owned>(present: [T]) -> Timeline<T> {
  Timeline {
    past: [],
    present,
    future: [],
    limit: 0,
    open_groups: 0,
    group_has_step: false,
    group_makes_no_step: false,
  }
}

// An edit or a batch has left this list. It's only a step if it added or removed an item.
pub spec fn Timeline.after_edit(self, present: [T], is_change: Bool) -> Timeline<T> {
  if not is_change { return self }
  if @group_makes_no_step { return Timeline { ..self, present } }
  Timeline {
    ..self,
    past: if @group_has_step { @past } else { nearest(@past + [@present], @limit) },
    present,
    future: [],
    group_has_step: @open_groups > 0,
  }
}

// A cut is like a delete, but no step survives one that takes items which can't be copied. If
// that's in a group, no part of the group is a step.
pub spec fn Timeline.after_cut(self, present: [T], is_change: Bool, can_copy: Bool) -> Timeline<T> {
  if can_copy or not is_change { return @after_edit(present, is_change) }
  Timeline {
    ..self,
    past: [],
    present,
    future: [],
    group_has_step: false,
    group_makes_no_step: @open_groups > 0,
  }
}

pub spec fn Timeline.after_undo(self) -> Timeline<T> {
  closed = @with_groups_closed()
  present = @past.last() else return closed
  Timeline { ..closed, past: @past[..@past.size - 1], present, future: @future + [@present] }
}

pub spec fn Timeline.after_redo(self) -> Timeline<T> {
  closed = @with_groups_closed()
  present = @future.last() else return closed
  Timeline { ..closed, past: @past + [@present], present, future: @future[..@future.size - 1] }
}

// The past only gets the room that the future leaves.
pub spec fn Timeline.with_limit(self, limit: Int) -> Timeline<T> {
  if limit <= 0 { return without_history(@present) }
  future = nearest(@future, limit)
  Timeline { ..@with_groups_closed(), past: nearest(@past, limit - future.size), future, limit }
}

// With a limit of 0, a group would be closed before it could matter.
pub spec fn Timeline.after_open_group(self) -> Timeline<T> {
  if @limit == 0 { self } else { Timeline { ..self, open_groups: @open_groups + 1 } }
}

pub spec fn Timeline.after_close_group(self) -> Timeline<T> {
  if @open_groups <= 1 { return @with_groups_closed() }
  Timeline { ..self, open_groups: @open_groups - 1 }
}

spec fn Timeline.with_groups_closed(self) -> Timeline<T> {
  Timeline { ..self, open_groups: 0, group_has_step: false, group_makes_no_step: false }
}

// The `count` lists that are nearest the present, or all of them if there are fewer.
pub spec fn nearest<T: Owned>(lists: [List<T>], count: Int) -> [List<T>] {
  lists[lists.size - max(0, min(count, lists.size))..]
}
