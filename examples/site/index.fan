<!-- The front page. Remember to add the new album! -->
<title>The Paper Moths fan club</title>

<style>
  /*! Moth theme by Juno */
  body {
    background : #201030;  /* not quite black */
    color      : #ffd6ff;
  }
</style>

<h1>
  Welcome, moths!
</h1>

<img src = "moth.svg">
<a href = "tour/may.fan">See them in May</a>
