// A task only gives up its thread, and only learns of a cancel, when it waits. Work that can go on
// for long without a wait calls one of these now and then.
import tasks

// Unlike `tasks.is_canceled`, this notices a cancel that has come since the task last waited.
pub fn is_canceled_by_now() -> Bool { not tasks.yield_now() }

// This is for work that has to be finished even after a cancel.
pub fn let_other_tasks_run() { _ = tasks.yield_now() }
