<?xml version="1.0" encoding="UTF-8"?>
<SnowProfile xmlns="http://caaml.org/Schemas/SnowProfileIACS/v6.0.3">
  <timeRef><recordTime><TimeInstant>
    <timePosition>2026-12-31T11:00:00-07:00</timePosition>
  </TimeInstant></recordTime></timeRef>
  <locRef><name>Ridge</name></locRef>
  <snowProfileResultsOf>
    <SnowProfileMeasurements dir="top down">
      <snowPackCond><hS><Components><height uom="cm">70</height></Components></hS></snowPackCond>
      <stratProfile>
        <Layer>
          <depthTop uom="cm">0</depthTop><thickness uom="cm">30</thickness>
          <grainFormPrimary>DF</grainFormPrimary><hardness uom="">4F</hardness>
        </Layer>
        <Layer>
          <depthTop uom="cm">30</depthTop><thickness uom="cm">1</thickness>
          <grainFormPrimary>SH</grainFormPrimary><hardness uom="">F</hardness>
        </Layer>
        <Layer>
          <depthTop uom="cm">31</depthTop><thickness uom="cm">19</thickness>
          <grainFormPrimary>RG</grainFormPrimary><hardness uom="">1F</hardness>
        </Layer>
      </stratProfile>
      <stbTests>
        <ComprTest><failedOn>
          <Layer><depthTop uom="cm">30</depthTop></Layer>
          <Results><testScore>12</testScore></Results>
        </failedOn></ComprTest>
        <ComprTest><failedOn>
          <Layer><depthTop uom="cm">58</depthTop></Layer>
          <Results><testScore>24</testScore></Results>
        </failedOn></ComprTest>
        <ExtColumnTest><noFailure/></ExtColumnTest>
      </stbTests>
    </SnowProfileMeasurements>
  </snowProfileResultsOf>
</SnowProfile>
