// A small drawing that stands for a mineral. Its color is only decoration.
import ../../src/reference { Color }

pub view Crystal(color: Color) {
  <svg class="crystal" viewBox="0 0 24 24" aria-hidden="true">
    <path d="M12 1 20 7v10l-8 6-8-6V7z" fill={paint(color)} stroke="gray" stroke-width=".6"/>
    <path d="M12 1 4 7v10l8 6-3-7V8z" fill="white" opacity=".3"/>
    <path d="M12 1l8 6v10l-8 6 3-7V8z" fill="black" opacity=".2"/>
    <path d="M4 7l5 1h6l5-1-8-6z" fill="white" opacity=".2"/>
  </svg>
}

table paint(color: Color) -> Literal {
  :white  => "#ece8e0"
  :gray   => "#8d9299"
  :black  => "#33343a"
  :brown  => "#8b5e3c"
  :red    => "#a63a32"
  :pink   => "#e7a99f"
  :yellow => "#e3c13b"
  :green  => "#3f9c6b"
  :blue   => "#3563c9"
  :purple => "#8e62c9"
}
