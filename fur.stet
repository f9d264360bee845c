// Grows hair, fur or grass on a triangle mesh from a few guide curves.

pub module

import ./core/problem
import ./core/surface

pub type Vector = surface.Vector
pub type Mesh = surface.Mesh
pub type Problem = problem.Problem
