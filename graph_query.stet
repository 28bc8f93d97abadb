// Writes Cypher queries from typed nodes and relationships.

pub module

import ./src/problem
import ./src/schema

pub type Problem = problem.Problem
pub type Signature = problem.Signature
pub type Schema = schema.Schema
pub type Type = schema.Type
