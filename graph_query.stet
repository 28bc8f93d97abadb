// Writes Cypher queries from typed nodes and relationships.

pub module

import ./src/conditions
import ./src/cypher
import ./src/plan
import ./src/problem
import ./src/query
import ./src/schema
import ./src/terms
import ./src/values

// What a database has.
pub type Schema = schema.Schema
pub type Type = schema.Type

// What a caller asks for.
pub type Query = query.Query
pub type OptionalPart = query.PartHandle
pub type SidePart = query.PartHandle
pub type Term = terms.Term
pub type Condition = conditions.Condition
pub type Order = plan.Order

// What it gets back.
pub type Statement = cypher.Statement
pub type Column = cypher.Column
pub type Value = values.Value
pub type Problem = problem.Problem
pub type Signature = problem.Signature
