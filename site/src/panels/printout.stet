// A job as it's printed: the picture of the whole job, and all its lists.
import browser
import ../scene/camera { Orbit }
import ../scene/picture { picture_of }
import ../scene/whole_job { Viewport, job_balloons, whole_job }
import ../stage/balloon_layer { JobBalloons }
import ../stage/stage { ColorKey }
import ../stage/viewer
import ../state/listing
import ../state/repair
import ../state/workshop
import ./details { Heading }
import ./job_sheet { JobSheet }

pub view Printout() {
  <article class="printout">
    if listing.has_entries { <h2>{workshop.machine.place([]).name()}</h2> } else { <Heading/> }
    if viewer.has_graphics { <Figure/> }
    <JobSheet job={repair.job}/>
  </article>
}

// It has a size and a camera of its own, so it's the same whatever is on the screen.
view Figure() {
  // A long job gets up to a sheet of paper, to make room for its balloons.
  live height = (2.0 * F64(repair.steps.size)).clamp(380.0, 860.0)
  live room = Viewport { width: 700, height: @height, side: 4, end: 4 }
  live picture =
    picture_of(viewer.parts, whole_job(workshop.machine, viewer.parts, repair.job, 1.0, @room))
  live camera = Orbit {}.swung(@picture.swing)
    .camera(@picture.center, @picture.radius, @room.width, @room.height)
  live balloons = job_balloons(viewer.parts, @picture.looks, viewer.anchors, @camera, @room)

  task paint {
    restart on @picture, @camera

    await next_draw()
    paper = document.element("canvas#printed-picture")
    viewer.paint_on_paper(paper, @picture.looks, @camera)
  }

  <figure>
    <div class="picture">
      <canvas id="printed-picture" role="img" aria-label="The whole job"></canvas>
      <JobBalloons balloons={@balloons} room={@room}/>
    </div>
    <ColorKey is_whole_job={true}/>
  </figure>
}
