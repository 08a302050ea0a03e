// Infers the values of a graph's edges, such as their delays, from totals that were measured along
// whole routes, exactly or within a tolerance. Start with a Graph, and then make a Survey for
// totals, or a Diagnosis for pass-or-fail measurements.

pub module

import ./src/blind_spots
import ./src/diagnosis
import ./src/endpoints
import ./src/evidence
import ./src/fraction
import ./src/graph
import ./src/permitted
import ./src/simple_paths
import ./src/survey

pub type Edge = graph.Edge
pub type Graph = graph.Graph
pub type Route = graph.Route
pub type RouteError = graph.RouteError

pub type Survey = survey.Survey
pub type Measurement = evidence.Measurement
pub type Tolerance = evidence.Tolerance
pub type Inference = evidence.Inference
pub type Term = evidence.Term
pub type Fraction = fraction.Fraction
pub type Run = survey.Run
pub type Stretch = survey.Stretch
pub type Range = evidence.Range
pub type Bound = evidence.Bound
pub type Combination = evidence.Combination
pub type Contradiction = evidence.Contradiction

pub type Permitted = permitted.Permitted
pub type Endpoints = endpoints.Endpoints
pub type TooManyPaths = simple_paths.TooManyPaths
pub type BlindSpots = blind_spots.BlindSpots

pub type Probe = diagnosis.Probe
pub type Diagnosis = diagnosis.Diagnosis
pub type ProbeConflict = diagnosis.ProbeConflict
