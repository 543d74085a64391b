// Coarsens the identifying fields of a table until every released record shares its description
// with enough others, and withholds a limited number of outliers.

pub module

import ./internal/hierarchy

pub type Hierarchy = hierarchy.Hierarchy
pub type HierarchyError = hierarchy.HierarchyError
