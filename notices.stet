// A stack of short on-screen notices that go away by themselves.

pub module

import ./core/notice

pub type Delay = notice.Delay

pub type Percent = notice.Percent

pub type Pixels = notice.Pixels

pub type Extent = notice.Extent

pub type Notice = notice.Notice
pub type Importance = notice.Importance
pub type Lifetime = notice.Lifetime
pub type Pace = notice.Pace
