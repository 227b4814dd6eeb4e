import ../play/play { Play }
import ../render/mesh { draw_mesh }
import ../render/model { Model }
import ../render/paint { Materials }
import ../render/raster { Picture }
import ../render/space { Camera }

pub fn draw_shard(edit picture: Picture, camera: Camera, shard: Model, materials: Materials) {
  draw_mesh(edit picture, camera, shard.outside, materials.outside)
  draw_mesh(edit picture, camera, shard.edges, materials.edge)
  draw_mesh(edit picture, camera, shard.inside, materials.inside)
}

pub fn draw_mended(edit picture: Picture, camera: Camera, game: Play, materials: Materials) {
  for number, shard in game.models.value {
    if not game.mend.seated[number] { continue }
    draw_shard(edit picture, camera, shard, materials)
    for neighbor, seam in shard.seams {
      if game.mend.seated[neighbor] { draw_mesh(edit picture, camera, seam, materials.silk) }
    }
  }
}

// The ghost can be seen through, so it has to be drawn last.
pub fn draw_ghost(edit picture: Picture, camera: Camera, game: Play, materials: Materials) {
  for number, shard in game.models.value {
    if game.mend.is_loose(number) {
      draw_mesh(edit picture, camera, shard.outside, materials.ghost)
    }
  }
}
