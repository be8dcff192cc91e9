// Golf Among the Asteroids: a game of golf in which the ball is in orbit.
import ./stage { Stage }

view Page() {
  <main class="game dark"><Stage/></main>
}
