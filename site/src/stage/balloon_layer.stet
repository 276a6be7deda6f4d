// The whole job's balloons, as a drawing that lies over its picture and is scaled with it.
import ../scene/whole_job { Balloon, Viewport }
import ../state/repair

pub view JobBalloons(balloons: [Balloon], room: Viewport) {
  <svg class="job-balloons" viewBox="0 0 {room.width} {room.height}" aria-hidden="true">
    for balloon in balloons {
      <line x1={balloon.middle.x} y1={balloon.middle.y} x2={balloon.tip.x} y2={balloon.tip.y}/>
    }
    for balloon in balloons {
      <g class.replaces={repair.is_replaced_at(balloon.step)}>
        <circle cx={balloon.middle.x} cy={balloon.middle.y} r={balloon.radius}/>
        <text x={balloon.middle.x} y={balloon.middle.y} font-size={balloon.radius}>
          "{balloon.step + 1}"
        </text>
      </g>
    }
  </svg>
}
