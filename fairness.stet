// Audits a recorded schedule against an ideal weighted sharing of the same work.

pub module

import ./fraction
import ./span
import ./trace

pub type Trace = trace.Trace
pub type Client = trace.Client
pub type Task = trace.Task
pub type Event = trace.Event
pub type State = trace.State
pub type Problem = trace.Problem

pub type Span = span.Span
pub type Ticks = span.Ticks
pub type Fraction = fraction.Fraction
