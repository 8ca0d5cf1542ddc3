// Finds which fields in one record collection probably refer to keys in another.

pub module

import ./core/records

pub type Collection = records.Collection
pub type Row = records.Row
pub type Place = records.Place
pub type Problem = records.Problem
pub type Reason = records.Reason
