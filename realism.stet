// Compares generated traffic with a real recording, and shows where a load test is too easy.

pub module

import ./recording

pub type Event = recording.Event
