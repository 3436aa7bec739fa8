<?xml version="1.0" encoding="UTF-8"?>
<feed xmlns="http://www.w3.org/2005/Atom" xmlns:media="http://search.yahoo.com/mrss/">
  <title>Harbour news</title>
  <entry>
    <title>Fish &amp; chips at the caf&#233;</title>
    <media:title>This title is in another namespace</media:title>
    <source><title>This one is skipped along with its source</title></source>
  </entry>
  <a:entry xmlns:a="http://www.w3.org/2005/Atom">
    <a:title><![CDATA[Tides < 2 m]]> this week</a:title>
  </a:entry>
</feed>
