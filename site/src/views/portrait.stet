// The lemurs' faces. They're there to help the eye follow a species as it moves, and are no guide
// to kinship, since they're dealt out with no regard to it.
import ../picture/faces { FaceNumber, face_of }
import ../rules/species { Species }
import ../rules/tree { Tree }

type Ears = round | pointed | tufted

data Looks { coat: Literal, face: Literal, eyes: Literal, ears: Ears }

const all_looks = [
  Looks { coat: "#8d949c", face: "#fbf7ee", eyes: "#f2a516", ears: :pointed },
  Looks { coat: "#f1e6cf", face: "#6a5a52", eyes: "#f6d33c", ears: :round },
  Looks { coat: "#7a5236", face: "#e9cfa6", eyes: "#f08a24", ears: :round },
  Looks { coat: "#e8b03a", face: "#fff4d6", eyes: "#c8531c", ears: :tufted },
  Looks { coat: "#c9a487", face: "#fdf1e4", eyes: "#e39b2d", ears: :round },
  Looks { coat: "#bf4a26", face: "#f7d9b8", eyes: "#f6d33c", ears: :tufted },
  Looks { coat: "#8f7aa8", face: "#f4ecf7", eyes: "#ffc94d", ears: :pointed },
  Looks { coat: "#4f7391", face: "#e3eef2", eyes: "#8fe0f0", ears: :round },
  Looks { coat: "#35333a", face: "#f2efe9", eyes: "#b9d94a", ears: :tufted },
  Looks { coat: "#75804f", face: "#eeeccb", eyes: "#f2a516", ears: :pointed },
]

// A face about 44 units across, centered on the origin of an SVG.
pub view Face(number: FaceNumber) {
  looks = all_looks[number]

  <g class="face">
    <g><HalfFace looks={looks}/></g>
    <g transform="scale(-1 1)"><HalfFace looks={looks}/></g>
    <path class="muzzle" d="M-2.6 1 Q0 -1 2.6 1 L4.6 10 Q0 16.5 -4.6 10Z"/>
    <ellipse class="nose" cy="9.6" rx="2.7" ry="1.9"/>
  </g>
}

view HalfFace(looks: Looks) {
  match looks.ears {
    :round => {
      <circle class="outlined" cx="14.5" cy="-11.5" r="7.5" fill={looks.coat}/>
      <circle class="inner-ear" cx="15.2" cy="-12.2" r="4"/>
    }
    :pointed => {
      <path class="outlined" d="M4 -13 Q11 -21 20 -21 Q22 -11 16 -3Z" fill={looks.coat}/>
      <path class="inner-ear" d="M9 -12 Q13 -17 17.5 -17.5 Q18 -12 15 -7Z"/>
    }
    :tufted => <path
      class="outlined"
      d="M6 -13 L13 -21 L14 -17 L21 -19 L19 -13 L24 -11 L19 -8 L23 -3 L15 -1Z"
      fill={looks.face}
    />
  }
  <path class="outlined" d="M-.3 -16 C11 -16 18 -9 18 0 C18 9 8 17 -.3 17" fill={looks.coat}/>
  <path d="M-.3 -4 C3 -12 15 -11 15 -.5 C15 7 6 15 -.3 15Z" fill={looks.face}/>
  <ellipse class="eye-patch" cx="7.2" cy="-1" rx="5.2" ry="5.8" transform="rotate(25 7.2 -1)"/>
  <circle cx="7.2" cy="-1.4" r="3.6" fill={looks.eyes}/>
  <circle class="nose" cx="7" cy="-1.4" r="1.8"/>
  <circle cx="8.2" cy="-2.6" r=".8" fill="#fff"/>
}

// A face to set in a line of text or a button.
pub view Portrait(species: Species, among: Tree) {
  <svg class="portrait" viewBox="-25 -25 50 50" aria-hidden="true">
    <Face number={face_of(species, among)}/>
  </svg>
}
