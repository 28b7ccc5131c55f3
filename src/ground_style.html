<style>
.ground { stroke: #b08d57; stroke-width: 2.5; stroke-linecap: butt }
.sliding { animation-name: slide; animation-iteration-count: infinite }
@keyframes slide { to { transform: translate(var(--slide)) } }
</style>
