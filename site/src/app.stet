import ./drawing/masonry { Textures }
import ./drawing/stage { Stage }

view Page() {
  <div class="page">
    <Textures/>
    <header class="masthead">
      <hgroup>
        <h1>"Leaning Tower Joints"</h1>
        <p>"Paint a tower in section, and see where its weight passes through each course."</p>
      </hgroup>
    </header>
    <main><Stage/></main>
  </div>
}
