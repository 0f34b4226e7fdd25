// Each tunnel's own colors.
import ../rules/course { Course }

// `wall` is a hue and a saturation, and `livery` is the engine's paint.
pub data Scenery { wall: Literal, livery: Literal, sky: Literal, horizon: Literal }

pub table scenery_of(course: Course) -> Scenery {
  :primrose => Scenery { wall: "12 34%", livery: "#1f6b4a", sky: "#4f8fc4", horizon: "#ffdca0" }
  :kilsby   => Scenery { wall: "222 30%", livery: "#932b2b", sky: "#5a74b8", horizon: "#ffc2a0" }
  :severn   => Scenery { wall: "178 30%", livery: "#a8701c", sky: "#3f8fa3", horizon: "#e6efc4" }
  :woodhead => Scenery { wall: "275 16%", livery: "#2a569b", sky: "#41367a", horizon: "#ff9a66" }
}
