// What a visitor sees.
import ../../share/surface { Target }
import ./sign_in { SignInForm }
import ./sketches { SurfaceSketch }

pub view Welcome() {
  <div class="welcome">
    <div class="surfaces">
      for target in Target.all { <SurfaceSketch surface={target.surface()}/> }
    </div>
    <h1>"Glue the Edges"</h1>
    <p class="muted">
      "Two students take turns to glue polygons, each steering toward a secret surface."
    </p>
  </div>
  <SignInForm/>
}
