// How samples are stored. A frame is one pair of samples, left and then right.

pub table Encoding | frame_size: Size | title: Str {
  int16            | 4                | "16-bit"
  int24            | 6                | "24-bit"
  int32            | 8                | "32-bit"
  float32          | 8                | "32-bit float"
}
