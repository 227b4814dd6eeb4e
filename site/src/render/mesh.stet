import ./raster { Corner, Picture }
import ./space { Camera, Vector }
import ./texture { Texture }

// The sun is over the viewer's left shoulder. A surface glints where it faces between the two.
const sun = Vector { x: -0.55, y: 0.5, z: 0.67 }.unit()
const glint = Vector { ..sun, z: sun.z + 1.0 }.unit()

pub data Vertex { position: Vector, normal: Vector, u: F64 = 0.0, v: F64 = 0.0 }

// A quad's vertices run counterclockwise, seen from the side that shows.
pub data Mesh { vertices: List<Vertex> = [], quads: List<[Int; 4]> = [] }

pub fn Mesh.add_quad(edit self, corners: [Vertex; 4]) {
  first = @vertices.size
  @vertices.extend(corners)
  @quads.push([first, first + 1, first + 2, first + 3])
}

// Makes a sheet of quads, `across` wide and `up` high.
pub fn sheet(across: Size, up: Size, vertex_at: fn(Int, Int) -> Vertex) -> Mesh {
  var mesh = Mesh {}
  for y in 0..=up {
    for x in 0..=across {
      here = mesh.vertices.size
      mesh.vertices.push(vertex_at(x, y))
      if x > 0 and y > 0 {
        mesh.quads.push([here - across - 2, here - across - 1, here, here - 1])
      }
    }
  }

  mesh
}

// A glassy material is clearest where it faces the viewer, and shows most at its outline.
pub data Material { texture: Texture, gloss: F64 = 0.0, is_glassy: Bool = false }

pub fn draw_mesh(edit picture: Picture, camera: Camera, mesh: Mesh, material: Material) {
  corners = mesh.vertices.map(vertex => lit_corner(camera, vertex, material))
  for quad in mesh.quads {
    picture.fill(corners[quad[0]], corners[quad[1]], corners[quad[2]], material.texture)
    picture.fill(corners[quad[0]], corners[quad[2]], corners[quad[3]], material.texture)
  }
}

fn lit_corner(camera: Camera, vertex: Vertex, material: Material) -> Corner {
  seen = camera.project(vertex.position)
  normal = camera.rotation.apply(vertex.normal)
  grazing = (1.0 - normal.z.abs()).powi(2)
  shine = material.gloss * max(0.0, normal.dot(glint)).powi(24)
  corner = Corner { x: seen.x, y: seen.y, z: seen.z, u: vertex.u, v: vertex.v, shine }
  if material.is_glassy {
    return Corner {
      ..corner,
      shine: shine + 130.0 * grazing * grazing,
      opacity: 0.27 + 0.6 * grazing,
    }
  }

  from_ground = 0.34 * max(0.0, -normal.y)
  Corner { ..corner, light: 0.48 + 0.62 * max(0.0, normal.dot(sun)) + from_ground + 0.1 * grazing }
}
