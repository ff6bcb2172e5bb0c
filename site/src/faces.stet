// Pictures of the sawn boards. They take a while, so a worker makes them, a board at a time.
import browser
import worker
import ./mill
import ./paint/frame_saw { Faces }
import ./paint/pen { image_of }
import ./rules/lumber { Piece }
import ./survey
import ./wood/pictures { Face, end_picture, face_picture }

// These are in the order of the plan, and the later ones are missing until they're ready.
pub var ready: List<Faces> = []

task picture_boards {
  restart on mill.number, mill.is_sawn

  @ready = []
  if not mill.is_sawn { return }
  (grain, roll, pieces) = (survey.grain, mill.roll, survey.pieces)
  for piece in pieces {
    top = await picture_face(piece, :top)
    right = await picture_face(piece, :right)
    @ready.push(Faces { top, right, end: image_of(end_picture(grain, roll, piece)) })
  }
}

// If the worker's script can't be loaded, the page does the work itself.
pub fn picture_face(piece: Piece, face: Face) -> OffscreenCanvas {
  (grain, roll) = (survey.grain, mill.roll)
  picture = await worker.run(() => face_picture(grain, roll, piece, face))
  image_of(picture else face_picture(grain, roll, piece, face))
}
