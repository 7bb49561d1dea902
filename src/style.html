<style>
  body { font: 16px/1.5 system-ui, sans-serif; color: #1c2430; margin: 0; }
  header { background: #1c2430; padding: 0.6rem 1.5rem; display: flex; justify-content: space-between; align-items: center; }
  header a { color: #fff; font-weight: 600; text-decoration: none; }
  main { max-width: 68rem; margin: 0 auto; padding: 0.5rem 1.5rem 3rem; overflow-wrap: anywhere; }
  h2 { margin-top: 2rem; }
  a { color: #1558b0; }
  label { display: block; margin-bottom: 0.75rem; }
  input { display: block; font: inherit; padding: 0.3rem; width: 20rem; max-width: 90%; }
  textarea { display: block; font: inherit; width: 36rem; max-width: 95%; }
  blockquote { white-space: pre-wrap; margin-left: 0; padding-left: 1rem; border-left: 4px solid #d8dde5; }
  button { font: inherit; padding: 0.3rem 1rem; cursor: pointer; }
  table { border-collapse: collapse; width: 100%; }
  th, td { text-align: left; vertical-align: top; padding: 0.35rem 0.75rem 0.35rem 0; border-bottom: 1px solid #d8dde5; }
  code { font-size: 1.1em; }
  small { display: block; color: #5b6675; }
  .range { font-weight: normal; }
  .unrouted, .warning { color: #b3261e; }
  .notice { background: #fff4d6; border-left: 4px solid #d99a00; padding: 0.6rem 1rem; }
</style>
