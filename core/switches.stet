// The state of `switch_map`: which of its outer and its inner stream are running.

internal type Switch { is_outer_running: Bool = true, is_inner_running: Bool = false }

Switch is Equal

internal fn Switch.new() -> Switch { Switch {} }

internal fn Switch.start_inner(edit self) { @is_inner_running = true }

internal fn Switch.complete_inner(edit self) { @is_inner_running = false }

internal fn Switch.complete_outer(edit self) { @is_outer_running = false }

internal fn Switch.may_switch_again(self) -> Bool { @is_outer_running }

internal fn Switch.is_done(self) -> Bool { not @is_outer_running and not @is_inner_running }
