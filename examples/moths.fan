<!-- My very first page!!! Do not steal my code. -->
<title>The Paper Moths fan club</title>

<style>
  /* Purple is Juno's favorite color. */
  body {
    background : #201030;
    color      : #ffd6ff;
    font       : 16px / 1.4 "Comic Sans MS", cursive;
  }

  .tour li , h1 + p { margin: 0 auto; }

  @media screen and ( max-width : 600px ) {
    .art { width: calc( 100% - 2em ); }
  }
</style>

<h1>
  I <3 the   Paper Moths
</h1>

<pre class = "art">
   \\  .-.  //     /* not a comment */
  ( \\(o o)// )
   (__/ V \__)     <!-- nor is this -->
</pre>

<ul class = "tour">
  <li><b>May 3</b> <i>Leeds</i></li>
  <li><b>May 9</b> <i>Malmö</i></li>  <!-- ask Mum -->
</ul>

<script>
  // Counts the visitors, generously.
  let visits = load( "visits" ) + +bonus
  visits ++

  let songs = [
    "Porch  Light",   // the best one
    "Wool // Silk"
  ]

  if ( visits >= 100 ) {
    show( "Thanks!!! Now playing: " +
          songs[ visits % 2 ] )
  }
</script>
