<h1>   May tour   </h1>

<pre>
  \\ .-. //
   ( o o )
</pre>

<script>
  // Ask Mum about Leeds.
  let towns = [
    "Leeds",
    "York"
  ]

  show( towns[ 0 ] )
</script>
