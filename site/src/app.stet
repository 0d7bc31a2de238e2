import ./drawing/camera { Orbit }
import ./drawing/canvas { Canvas }
import ./drawing/facet { facets_of }
import ./drawing/mesh { mesh_of }
import ./drawing/plot_scene
import ./rules/catalog { Job }
import ./rules/plan { Plan }

view Page() {
  <main>
    for job in Job.all {
      plan = Plan(job.house())
      camera = plot_scene.camera_for(plan.house, Orbit {})
      facets = facets_of(mesh_of(plan.house, plan.loose[0]), camera)
      <Canvas
        shapes={plot_scene.picture(plan.house, camera, facets)}
        role="img"
        aria-label={job.title}
      />
    }
  </main>
}
