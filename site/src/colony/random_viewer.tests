// A viewer who draws at random, for tests that take generated inputs. Each test says what ground
// the strokes fall on, and what else its viewer may do. Places are in millimeters.
import shading { Vec2, vec2 }
import ./helpers { use_tool }
import ./stroke { Tool }
import ./world { World }

// It stands for one of a ground's places.
pub type Spot = (u8, u8)

// A straight stroke, and one with any number of corners.
pub data Drag { tool: Tool, from: Spot, to: Spot }
pub data Scrawl { tool: Tool, first: Spot, rest: List<Spot> }

// A grid of 256 by 256 places, which are `spacing` apart.
pub data Ground { top_left: Vec2, spacing: Vec2 }

// Generated bytes are mostly small, so most strokes would huddle in the top left corner. A wrapping
// product with an odd number spreads them out, and still reaches every column and row. The two
// numbers differ so that a spot with equal bytes needn't be on the diagonal.
fn Ground.place_of(self, spot: Spot) -> Vec2 {
  @top_left + vec2(F32(spot.0 *% 37), F32(spot.1 *% 91)) * @spacing
}

pub fn Drag.make(self, edit world: World, ground: Ground) {
  Scrawl { tool: @tool, first: @from, rest: [@to] }.make(edit world, ground)
}

// The viewer shrugs off a refusal.
pub fn Scrawl.make(self, edit world: World, ground: Ground) {
  use_tool(edit world, @tool, ([@first] + @rest).map(spot => ground.place_of(spot))) catch _ {}
}
